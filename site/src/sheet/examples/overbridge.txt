title Millbrook overbridge, girder G2

# The beam, in kN and m
spans 18 26 18
supports pin roller roller roller
stiffness E 34 I 0.21

case Dead
  udl 32

case Surfacing
  udl 7.5

vehicle Lorry
  axles 60 110 110 160
  spacing 3.2 1.4 4.5

case ULS = 1.35 Dead + 1.2 Surfacing + 1.5 Lorry
case SLS = Dead + Surfacing + Lorry

# The designer's figures
tolerance 2%
check sagging in span 2 = 3500
check hogging at B = 3900
check shear at B = 1200
check reaction at B under Dead = 800
check sag in span 2 under SLS = 20
