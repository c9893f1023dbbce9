title Millbrook overbridge, girder G2

# The beam, in kN and m
spans 18 26 18
supports pin roller roller roller
stiffness E 34 I 0.21

case Dead
  udl 32

case Road
  udl 7.5

vehicle Lorry
  axles 60 110 110 160
  spacing 3.2 1.4 4.5

case ULS = 1.35 Dead + 1.2 Road + 1.5 Lorry
case SLS = Dead + Road + Lorry

# The designer's figures
tolerance 2%
check sagging in span 2 = 3800
check hogging at B = 4125
check shear at B = 1170
check reaction at B under Dead = 800
check sag in span 2 under SLS = 20
