title A span that you can check by hand

spans 10
supports pin roller
stiffness 100000

case Uniform
  udl 12

vehicle Axle
  axles 100

# wL²/8, wL/2 and 5wL⁴/384EI
check sagging under Uniform = 150
check shear under Uniform = 60
check sag under Uniform = 15.625

# PL/4 and PL³/48EI
check sagging under Axle = 250
check sag under Axle = 20.833
