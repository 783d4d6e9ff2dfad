fresh
  tape 3405131809 37457684, patterns 4245842206 220853, report 3835796053 31, exit 0
--years 20
  tape 310391327 41208874, patterns 4245842206 220853, report 3835796053 31, exit 0
--years 45 --dropouts 10
  tape 956428181 45896836, patterns 3646991178 209311, report 1963005660 1166, exit 1
--years 60 --invert --seed 7
  tape 3147373254 48709192, patterns 1407483544 95562, report 1487252651 6397, exit 1
--dropouts 200 --seed 2
  tape 4286565505 37457684, patterns 1905572232 82694, report 103565408 6778, exit 1
--wow 30 --seed 3
  tape 4061747047 37463440, patterns 210329520 129546, report 1501868176 9524, exit 1
--hiss 55 --invert
  tape 2910163649 37457684, patterns 4245842206 220853, report 3835796053 31, exit 0
--stretch 42
  tape 4276683048 53204426, patterns 288552823 142122, report 1862398981 2057, exit 1
--wow 50 --stretch 100 --hiss 400 --dropouts 6000
  tape 3157923968 74949482, patterns 4294967295 0, report 3172821390 73, exit 1
survey 349438788 3369
