title Ferry Road viaduct, drop-in span

# Two cantilevers carry a hung span.
spans 24 42 24
supports pin roller roller roller
hinges at 33 57
stiffness E 205 I 0.09
stiffness E 205 I 0.16 from 18 to 33
stiffness E 205 I 0.16 from 57 to 72

case Dead
  udl 41
  point 60 at 33
  point 60 at 57

vehicle Abnormal
  axles 4 x 225
  spacing 1.8 6 1.8

case ULS = 1.35 Dead + 1.35 Abnormal
case Uplift = 0.95 Dead + 1.35 Abnormal

check hogging at B = 17700
check shear at 33 = 1720
check least reaction at A under Uplift = 25
