title Canal bridge, with a sinking pier

spans 15 15
supports spring 400000 roller fixed
stiffness 2.4e6

case Dead
  udl 28

case Pier sinks
  settle 12 at B

vehicle Tandem
  axles 300 300
  spacing 1.2

case Before = Dead + Tandem
case After = Before + Pier sinks

tolerance 5%
check sagging in span 1 under After = 2300
check hogging at C under After = 2800
