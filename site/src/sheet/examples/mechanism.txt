title One hinge too many

spans 16 24 16
supports pin roller roller roller
stiffness E 34 I 0.2

# Take out the hinge at 8, and it stands.
hinges at 8 21 35

case Dead
  udl 30
