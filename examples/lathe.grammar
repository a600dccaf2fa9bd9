# The job language of an invented lathe. A job has one statement on each line.

%left "or"
%left "and"
%right "not"
%nonassoc "==" "!=" "<" "<=" ">" ">="
%left "+" "-"
%left "*" "/" "mod"
%right negation
%right "^"
%right %error    # A bad line among the settings doesn't end them.

# The shape of a job

file : blank_lines job ;
job : "job" STRING eol settings definitions "begin" eol block "end" "job" eol ;
blank_lines : %empty | blank_lines NEWLINE ;
eol : NEWLINE | eol NEWLINE ;
settings : %empty | settings setting eol ;
definitions : %empty %prec %error | definitions definition eol ;
block : %empty | block statement eol ;

# Settings

setting : "units" unit
        | "program" "in" radial_mode
        | "material" material
        | "material" material "hardness" value
        | "stock" stock
        | "chuck" chuck
        | "origin" NUMBER "at" point
        | "tolerance" value
        | "limit" limit
        | "author" STRING
        | "drawing" STRING
        | "drawing" STRING "revision" NUMBER
        | "quantity" NUMBER ;
unit : "mm" | "inch" ;
radial_mode : "diameter" | "radius" ;
material : "steel" | "stainless" | "aluminium" | "brass" | "bronze" | "titanium" | "nylon"
         | "cast" "iron" | STRING ;
stock : "bar" "diameter" value "length" value
      | "tube" "diameter" value "bore" value "length" value
      | "hex" "across" value "length" value
      | "casting" NAME ;
chuck : NUMBER "jaw" grip | "collet" grip | "faceplate" | "between" "centres" ;
grip : %empty | "grip" value | "grip" value "pressure" value ;
limit : "rpm" value | "feed" value | "torque" value | axis value "to" value ;

# Tools, profiles and routines

definition : "tool" NUMBER tool_kind tool_properties
           | "profile" NAME "from" point eol segments "end" "profile"
           | "routine" NAME "(" parameters ")" eol block "end" "routine"
           | "const" NAME "=" value ;
tool_kind : "turning" hand | "facing" hand | "boring" hand | "threading" hand | "grooving"
          | "parting" | "drill" | "centre" "drill" | "reamer" | "tap" | "knurl" | "probe" ;
hand : %empty | "left" | "right" | "neutral" ;
tool_properties : %empty | tool_properties tool_property ;
tool_property : "nose" value | "width" value | "diameter" value | "angle" value | "length" value
              | "insert" STRING | "offset" point | "life" value time_unit | "life" value "parts"
              | "sister" NUMBER ;
segments : segment eol | segments segment eol ;
segment : "line" point corner
        | "line" "angle" value "to" coordinate corner
        | "arc" turning_sense point arc_shape corner
        | "undercut" "width" value "depth" value ;
corner : %empty | "chamfer" value | "chamfer" value "angle" value | "fillet" value ;
parameters : %empty | names ;
names : NAME | names "," NAME ;

# Statements

statement : motion | machine | cycle | measurement | control ;

motion : "rapid" point
       | "cut" point feed_option
       | "arc" turning_sense point arc_shape feed_option
       | "retract"
       | "retract" axis
       | "home"
       | "home" axis
       | "dwell" value time_unit
       | "dwell" value "revs" ;
point : coordinate | point coordinate ;
coordinate : axis value | axis "by" value ;
axis : "x" | "z" | "c" ;
turning_sense : "cw" | "ccw" ;
arc_shape : "radius" value | "centre" point ;
feed_option : %empty | feed ;
feed : "feed" value | "feed" value "per" "rev" | "feed" value "per" "minute" ;
time_unit : "ms" | "seconds" | "minutes" ;

machine : "use" "tool" value
        | "use" "tool" value "offset" value
        | "use" "origin" value
        | "spindle" spindle
        | feed
        | "coolant" coolant
        | "compensate" compensation
        | "chuck" clamping
        | "steady" clamping
        | "door" clamping
        | "tailstock" "advance"
        | "tailstock" "advance" "pressure" value
        | "tailstock" "retract"
        | "catcher" switch
        | "conveyor" switch
        | "pull" "bar" value
        | "output" value switch
        | "wait" "for" "input" value switch timeout ;
spindle : turning_sense speed | "stop" | "orient" value | "gear" gear ;
speed : "rpm" value | "surface" value | "surface" value "limit" value ;
gear : "low" | "high" ;
coolant : "flood" | "mist" | "air" | "through" "pressure" value | "off" ;
compensation : "left" | "right" | "off" ;
clamping : "open" | "close" ;
switch : "on" | "off" ;
timeout : %empty | "within" value time_unit ;

# Canned cycles

cycle : "face" "to" "z" value passes
      | "turn" span passes
      | "turn" span "taper" value passes
      | "bore" span passes
      | "rough" side NAME passes
      | "finish" side NAME feed_option
      | "groove" groove_side "at" point "width" value "depth" value groove_options
      | "thread" side thread_form span thread_options
      | "centre" "drill" "depth" value feed_option
      | "drill" "depth" value drill_options
      | "ream" "depth" value feed_option
      | "tap" thread_form "depth" value tapping
      | "knurl" knurl_pattern span feed_option
      | "part" "off" "at" "z" value part_options ;
span : "from" point "to" point ;
side : "outside" | "inside" ;
groove_side : side | "face" ;
passes : %empty | passes pass_option ;
pass_option : "step" value | "leave" point | "clearance" value | "break" "chips" value | feed ;
groove_options : %empty | groove_options groove_option ;
groove_option : "peck" value | "chamfer" value | "fillet" value | "count" value "pitch" value
              | "dwell" value time_unit | feed ;
thread_form : "metric" "pitch" value | "unified" "tpi" value | "whitworth" "tpi" value
            | "acme" "tpi" value | "pipe" "tpi" value | "angle" value "pitch" value ;
thread_options : %empty | thread_options thread_option ;
thread_option : "passes" value | "spring" value | "starts" value | "depth" value
              | "infeed" infeed | "runout" value | "left" "hand" ;
infeed : "radial" | "flank" | "alternating" ;
drill_options : %empty | drill_options drill_option ;
drill_option : "peck" value | "peck" value "retract" | "clearance" value
             | "dwell" value time_unit | feed ;
tapping : %empty | "rigid" | "floating" ;
knurl_pattern : "straight" | "diamond" ;
part_options : %empty | part_options part_option ;
part_option : "chamfer" value | "peck" value | "slow" "at" "x" value | "catch" | feed ;

# Measuring

measurement : "measure" feature "into" NAME
            | "check" feature "is" value "within" value on_failure
            | "adjust" "tool" value point
            | "touch" "tool" value ;
feature : "diameter" "at" "z" value | "bore" "at" "z" value | "face" "at" "x" value
        | "runout" "at" "z" value ;
on_failure : %empty | "else" "stop" | "else" "scrap" | "else" "call" call ;

# Control

control : "let" NAME "=" value
        | NAME assignment value
        | NAME "[" value "]" assignment value
        | "if" value eol block alternatives "end" "if"
        | "while" value eol block "end" "while"
        | "repeat" value eol block "end" "repeat"
        | "for" NAME "from" value "to" value stride eol block "end" "for"
        | "call" call
        | "break"
        | "continue"
        | "return"
        | "message" values
        | "alarm" NUMBER STRING
        | "pause"
        | "optional" "pause"
        | "stop" ;
assignment : "=" | "+=" | "-=" | "*=" | "/=" ;
alternatives : %empty | "else" eol block | "else" "if" value eol block alternatives ;
stride : %empty | "step" value ;
call : NAME "(" ")" | NAME "(" values ")" ;

# Values

values : value | values "," value ;
value : NUMBER | STRING | NAME | "true" | "false" | "pi"
      | NAME "[" value "]"
      | "[" values "]"
      | "(" value ")"
      | "$" reading
      | function "(" values ")"
      | "-" value %prec negation
      | "not" value
      | value "or" value | value "and" value
      | value "==" value | value "!=" value
      | value "<" value | value "<=" value | value ">" value | value ">=" value
      | value "+" value | value "-" value
      | value "*" value | value "/" value | value "mod" value
      | value "^" value ;
reading : axis | "rpm" | "feed" | "torque" | "tool" | "parts" | "input" "[" value "]" ;
function : "abs" | "sqrt" | "sin" | "cos" | "tan" | "atan" | "round" | "floor" | "min" | "max" ;

# Mistakes, for --all. These come last, so that the rules above keep their numbers.

setting : %error ;
definition : %error
           | "profile" %error eol segments "end" "profile"
           | "profile" %error eol "end" "profile"    # Its only segment may have been skipped.
           | "routine" %error eol block "end" "routine" ;
segment : %error ;
statement : %error ;
control : "if" %error eol block alternatives "end" "if"
        | "while" %error eol block "end" "while"
        | "repeat" %error eol block "end" "repeat"
        | "for" %error eol block "end" "for" ;
alternatives : "else" %error eol block alternatives ;    # It may have been meant as `else if`.
