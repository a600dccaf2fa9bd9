# A stepped spindle with a threaded end, from 25 mm bar.
job "spindle"
units mm
program in diameter
material steel hardness 180
stock bar diameter 25 length 90
chuck 3 jaw grip 20
limit rpm 3000

tool 1 turning right nose 0.8 insert "CNMG 120408"
tool 2 threading right angle 60
tool 3 parting width 3 life 200 parts
const shoulder = -22

profile outline from x 0 z 0
  line x 12 chamfer 1
  line z shoulder
  line x 20 fillet 1.5
  arc ccw x 24 z by -2 radius 2
  line z -60
end profile

routine change(number, metres)
  retract
  use tool number
  spindle cw surface metres limit 2500
end routine

begin
  coolant flood
  call change(1, 180)
  face to z 0 step 0.5 feed 0.15
  rough outside outline step 2 leave x 0.4 z 0.1 feed 0.25 per rev
  finish outside outline feed 0.08

  measure diameter at z -40 into size
  if abs(size - 24) > 0.02
    adjust tool 1 x by 24 - size
    finish outside outline
  end if

  call change(2, 90)
  thread outside metric pitch 1.75 from x 12 z 3 to z shoulder + 2 passes 8 infeed flank
  call change(3, 110)
  part off at z -60 chamfer 0.5 slow at x 6 catch feed 0.06
  message "parts made: ", $parts + 1
  spindle stop
  coolant off
  home
end job
