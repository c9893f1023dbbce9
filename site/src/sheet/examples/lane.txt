title Millbrook overbridge, with a lane load

spans 18 26 18
supports pin roller roller roller
stiffness E 34 I 0.21

case Dead
  udl 32

# It goes only where it does harm
case Lane
  lane 27

vehicle TS
  axles 300 300
  spacing 1.2

case LM1 = TS + Lane
case ULS = 1.35 Dead + 1.35 LM1

# The first has every span loaded
check sagging in span 1 = 4314
check sagging in span 2 = 6337
check hogging at B = 6226
check shear at 30 = 621
check least reaction at A = 79.7
