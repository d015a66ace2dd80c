# Old Harness, New Controller

This command helps a mechanic fit a replacement motor controller to an electric bicycle whose plugs and
wire colors don't match it. You list the pins on each side, and it pairs the bicycle's wires with the
controller's terminals by function and voltage, and never by color. Its report says what to connect, which
plugs fit or need repinning, which features will be lost and what still needs measuring. It also explains
every pin that's left over.

## Running a job

A job takes three CSV files: a sheet for the bicycle, a sheet for the controller, and a glossary that says
what their labels mean. To build the command and run the example, type this in the project's folder:

    stet build
    tmp/main examples/bicycle.csv examples/controller.csv examples/glossary.csv

The example is a job that isn't finished yet, so the command exits with 1. Here is part of
[its report](examples/report.txt):

    Result: INCOMPLETE
      Not wired, and not marked spare: headlight
      Wires left over, and not marked spare: 3
      Pairs to measure before connecting: 1

    Connections (bicycle -> controller)
      battery       battery:1 + (red)              39-54.6 V out  ->  电源:1 正极 (红)        36-60 V in
                    battery:2 - (black)            ground         ->  电源:2 负极 (黑)        ground
      ...
      pedal assist  PAS:1 +5V (red)                4-5.5 V in     ->  助力:1 5V (红)          5 V out
                    PAS:2 signal (blue)            ? V out        ->  助力:2 信号 (绿)        0-5 V in      MEASURE FIRST
                    PAS:3 GND (black)              ground         ->  助力:3 地线 (黑)        ground

    Plugs that fit directly
      battery -> 电源
      ...

    Plugs that need repinning
      hall -> 霍尔
        take out hall:6 T (white) and insulate it
      throttle -> 转把
        move throttle:2 signal (green) to position 3
        move throttle:3 GND (black) to position 2
      ...

    Features that will be lost
      headlight
        headlight:1: the voltages are incompatible: it's 5.5-7 V in, and the controller's 大灯:1 is 39-54.6 V out

    Still to measure or identify
      bicycle hall:6 T (white): function, direction, voltage
      bicycle PAS:2 signal (blue): voltage
      ...

The first lines give the result and what's still open. Each connection then goes from one of the bicycle's
wires to one of the controller's terminals, and `battery:1` means pin 1 of the connector named `battery`.
A *plug* is one of the bicycle's connectors, and a *socket* is one of the controller's.

Three steps make this job complete:

1. Measure the pedal assist's signal, `PAS:2`. If it gives 0 to 5 V, change its `?` on the sheet to `0-5`.
2. Find out what the white wire at `hall:6` is, since the glossary doesn't know its label. If it's a
   temperature sensor that this controller can't use, write `spare` in its `use` column.
3. Decide about the headlight, which takes 5.5 to 7 V where the controller gives 39 to 54.6 V. You can
   give it up, or fit a converter.

[examples/bicycle-settled.csv](examples/bicycle-settled.csv) is the sheet after the first two steps.
This command gives up the headlight, prints `Result: complete` and exits with 0:

    tmp/main examples/bicycle-settled.csv examples/controller.csv examples/glossary.csv \
      --without headlight

The exit code is 0 if the result is complete, 1 if it isn't, 2 if a file or a name can't be used, and 3
if the report couldn't be written.

## The two sheets

Each sheet is a UTF-8 CSV file with a row of headings, and then a row for each pin. It needs the columns
`connector`, `pin`, `label`, `direction` and `volts`, and the others are optional. The columns may be in any
order, and their headings may be in English or Chinese.

| Column | Holds |
|-|-|
| `connector` `接头` | The connector's name. |
| `pin` `针脚` | The pin's position. Number both sides so that pins that would touch have the same number. |
| `label` `标签` | What the pin is called, in Chinese or English. |
| `direction` `方向` | `in` `输入`, `out` `输出`, `both` `双向` or `ground` `地`, as seen from this sheet's side. Blank or `?` if unknown. |
| `volts` `电压` | What an output can give or an input accepts, as `5` or `0.8-4.2`. Blank or `?` if unknown. A switch to ground is an output at `0`. |
| `plug` `插头型号` | The housing with its size, as `SM-3`. One row of a connector is enough. |
| `gender` `公母` | `male` `公` or `female` `母`. |
| `color` `颜色` | Printed to help you find the wire, and never used to match it. |
| `use` `用法` | Blank for once, `shareable` `可共用` if it may be spliced, or `spare` `不接` to leave it out on purpose. |

Any of the files may also have a `note` (`备注`) column, which is ignored. In every file, a quote has to
close on the line where it opens, or the file is refused with that line's number. That refuses a ditto mark
(`"`) that's typed by hand, and a spreadsheet's two-line note too.

## The glossary

The glossary lists each function, such as the throttle, with its wires and what people call them. Start
from [examples/glossary.csv](examples/glossary.csv). Its columns are `function` `功能`, `wire` `线`,
`labels` `标签` and `kind` `类别`. Labels are separated by `|`. There are three kinds of row:

| Row | Means | Its kind may be |
|-|-|-|
| `throttle,,转把,` | A function and its other names. It comes before the function's wires. | `brake cutoff` `刹车断电`, or `required` `必需` if a controller can't run without it |
| `throttle,+5V,转把电源,` | One of its wires, and labels that mean exactly that wire. | `optional` `可选` if some parts lack it |
| `,signal,信号,` | General words for a wire of any function. | `common` `公共` if any terminal of that kind will do, as for a ground |

A function's name and a general word make a label too, as in `转把信号`. A general word by itself
takes its function from the connector's name, or from the connector's other labels. Labels and names have
to match whole, ignoring case, spaces and full-width forms, and nothing is guessed from a near miss.

The command knows nothing of currents, and a common wire may go to any terminal of its kind. So give
the battery's negative a wire of its own, as the example does, and don't call it a common ground.

## When a job is complete

A *part* is one instance of a function, such as the left brake lever, and it's wired whole or not at all.
A common wire that it shares with a part that's lost stays paired. A job is complete when all of these hold:

- The bicycle has a brake lever, and every lever is wired.
- Every other wire is paired, marked spare or left out by `--without`.
- Every pair is measured on both sides.
- The controller's brake inputs and required functions are wired, marked spare or left out.
- Any terminal that the glossary can't explain is marked spare.

So to accept the loss of a feature, mark its wires spare or use `--without`. Neither works for a lever.

### Brake levers

A lever is a part whose function is a brake cutoff. Its *signal* is any of its own wires, meaning one that
isn't common as a ground or a supply is. The command never guesses which wire that is. If the sheet shows a
lever but not its signal, the lever is reported as unmatched until you label the wire.

A wire *could hide a signal* if it's spare, if it's another function's that's left out, or if its label is
blank, unclear or not in the glossary. These plugs have an unmatched lever:

| The plug has | It has an unmatched lever if |
|-|-|
| no signal | Its name is a brake's, whatever else is on it. |
| no signal | It has a brake's common wire, such as `brake 5V`, and a wire that could hide a signal. |
| a signal or none | It has a spare wire whose label is only a brake's name, such as `right brake`. |
| a signal | It has a wire that could hide another, and more grounds labeled as a brake's than that brake has signals there. The same goes for supplies. |

For example, `left brake signal`, `left brake GND`, `right brake GND` and a spare wire on one plug are two
levers, and only the left one is wired. Any other function on such a plug is still wired too.

Two plugs that are both named for a brake are never one lever. So if a lever is spread over plugs, give the
plug without the signal a name that isn't a brake's, and a label such as `brake GND`.

### Spare wires

A spare wire usually loses its part, even if the wire is optional, since a Hall-effect lever is dead without
its supply. There are two ways around that:

- On a plug that a throttle shares with a switch lever, label the supply `throttle 5V` and not `5V`, so
  that the lever doesn't need it.
- Give a motor's temperature wire a function of its own in the glossary, so that the Hall sensors don't
  need it.

On either sheet, a spare pin is simply left over if its function has the same wire on a pin that isn't spare,
as with a second `B+`. It loses no feature, and doesn't keep that function's connectors apart. That doesn't
go for common wires, for brake cutoffs, or for a second part that has all its wires on a plug of its own.

### Further sockets

A wired function whose wires are shareable also feeds the controller's unused sockets for it, as one lever
can feed two brake inputs. But a socket is left unfed if a terminal that it would use, common wires aside,
is `out` or `both`. So a shareable motor is wired to one set of phases, and the other set is left over.

### Plugs and adapters

A plug is only said to fit if the sheets give the type and gender of both housings. If they don't, a plug
that might fit is listed to compare by eye.

A straight adapter joins each position to the same position. If a plug's line says that it doesn't mate
with its socket, and such an adapter would make anything but that plug's listed connections, the next
line warns of it. That includes an unpaired wire that would reach a terminal, but not one that would
face nothing. The warning doesn't change the result, and a plug that's wired pin by pin never gets it.

    battery -> 电源: XT60 female doesn't mate with XT90 male
      a straight adapter would be wrong, so wire it as the connections show

## Options

### Leaving a feature out

`--without NAME` leaves a function out of one job, with no change to the sheets. NAME is any of its
names in the glossary, compared as labels are, and anything else is refused. It may be repeated:

    tmp/main examples/bicycle-settled.csv examples/controller.csv examples/glossary.csv \
      --without headlight --without 助力

The function is left unwired on both sheets, and takes no converter. If the bicycle has it, it's lost:

    Features that will be lost
      pedal assist (PAS)
        it's left out by --without
      headlight
        it's left out by --without

Its own pins that are left over have the same reason, unless they're marked spare. A pin that it shares
with another function still serves that one, and its common terminals on the controller may be borrowed.
Plugs are judged from the pairs that are made, so a left-out wire may have to come out of its plug.
A plug that has the function's name, but none of its wires, isn't listed as lost.

The job can be complete without the function, even a required one. `--without 高电平刹车` settles a
brake input that the bicycle has no lever for. But a lever that's left out is an unmatched one.

### Converters

`--converters FILE` lists the voltage converters in your drawer, so that a feature needn't be lost to
its voltage. [examples/drawer.csv](examples/drawer.csv) has one for the example's headlight:

    converter,for,accepts,gives,count
    6 V step-down,headlight +,20-72,6,1

With it, the example is complete and keeps its headlight:

    tmp/main examples/bicycle-settled.csv examples/controller.csv examples/glossary.csv \
      --converters examples/drawer.csv

| Column | Holds |
|-|-|
| `converter` `转换器` | Its name, which no other row has. |
| `for` `用于` | The wires that it may go in, as the glossary's labels separated by `\|`. Each names one function's wire, and never a common wire or a brake cutoff's. |
| `accepts` `输入电压` | The voltages that it accepts, written as on a sheet. |
| `gives` `输出电压` | The voltages that it can give. |
| `count` `数量` | How many you have, a whole number from 0. |

None of those cells may be blank or `?`.

A converter goes in one pair, from an `out` pin to an `in` pin, whichever side each is on. Both are
measured, and only their voltages keep them apart. The output's range lies within `accepts`, and `gives`
lies within the input's. Converters are never chained. The output pin may also go elsewhere if it's
shareable, but the pin that a converter feeds takes nothing else.

Converters are a last resort, so every pair that's made without them stays as it is. Then each function
that's still unwired is tried, required ones first, and otherwise in the order of the bicycle's sheet.
Its wires go directly where they can, and each other one takes the file's first converter that suits and
isn't used up. A function that still can't be wired whole uses none. This order can miss a better use of
the drawer, as when one wire takes the only converter that would have suited a later one.

A converted pair counts as paired, and its line in the connections ends with `via` and the converter's
name. Its plug is always wired pin by pin, whatever its housing:

    Converters to fit
      6 V step-down: input from controller 大灯:1, output to bicycle headlight:1

    Plugs that need an adapter or a splice
      headlight -> 大灯: wire it pin by pin
        don't plug it straight in, since that would bypass a converter

## Limits

The command knows only what the sheets say. It can't tell that a throttle's range is too narrow to
reach full speed, or that a motor's phases need another order, so test the brakes with the wheel off
the ground.

- If neither a plug's name nor its labels show a brake, the command can't know that it's one, and lets you
  mark it spare. Names have to match the glossary's whole, so `right brake 2` shows nothing.
- A second lever on a plug can be missed if it has no ground or supply that's labeled as its own.
- The search can miss a pairing that needs splices, and then calls the job incomplete. For example, it
  doesn't move one lever so that a shareable one can feed a second input.
- A spare lead's plug that also has a ground is still listed as a lost feature, as with a tap that has a
  spare `throttle signal` and a spare `GND`. The throttle is wired, and the job can be complete.
- A `brake GND` that two of the controller's inputs share from its own connector is called unmatched. Label
  it `GND`.
- An unused ground on the controller's brake plug may need marking spare.
- The rows' order can change the pairing, and so hide a direct fit.
- Only the last `--converters` counts.

## What's proved, and what's only tested

`stet prove` checks the claims in the source, and `stet test --scripts` runs the tests. These things are
proved of every job that gets a report:

- Two pins are paired only if their labels mean the same wire, and what's known of their directions and
  voltages is compatible, directly or through a converter that suits them.
- A pin is used more than once only if it's shareable, and every pin is either paired or left over.
- A part is wired whole or not at all.
- A job is complete only if every wire that's identified as a lever's is paired, every plug that's named for
  a brake has a signal paired, and no pair is unmeasured.
- A plug that's said to fit makes its listed connections and no others, once its steps are followed.

The proofs take the files' rows as they were read, and cover what the command decides. Reading the files is
only tested, and so is printing the report, apart from its first line. So are which part each wire belongs to,
and that the command finds a pairing when there is one.

### The proofs in detail

**Pairs** (src/wiring.stet, src/pairing.stet, src/leftovers.stet and src/assessment.stet)

- Paired pins have labels that the glossary gives the same job, and neither is spare. Unless a
  converter is between them, their known ranges are never disjoint, and an output's range is within its
  input's. Two outputs or two inputs are never paired, and nor is a ground with either.
- A pin goes to more than one other only if it's shareable. Of pins that are joined through any number
  of splices, no two have known ranges that are disjoint, and no output's range goes beyond another pin's.
- No splices join two of the controller's terminals that are `out` or `both`, common wires aside. They may
  still join two of its common supplies, or two of the bicycle's outputs, that have the same range.
- Each instance of a function on the bicycle, such as one lever, is wired whole or not at all. It's
  wired only if it has every wire that the glossary doesn't call optional, and its wires, common ones
  aside, go together to an instance of the same function on the controller. A wire that two instances
  share stays paired if either is wired.
- Every pin is either paired or on a list of leftovers, and never both.

**Converters** (src/wiring.stet, src/pairing.stet, src/drawer.stet and src/assessment.stet)

- A converter is one of your drawer's, in a wire that its row lists. It goes from a measured output that
  it accepts to a measured input that accepts all that it gives, and that couldn't take the output.
- The pin that it feeds takes nothing else, and a pair has only one converter. It accepts the known range
  of each pin that any number of splices join to its input, other inputs aside.
- It's never in a brake cutoff's wire, or a common one.
- The list of converters to fit has each converted pair, and no more of a converter than you have.
- Fitting converters changes none of the pairs that were made before it.

**Functions that are left out** (src/assessment.stet, src/harness.stet and src/leftovers.stet)

- Such a function has no pair, and so no converter. A pin that serves only left-out functions is never
  paired, unless it's a common terminal on the controller.
- The function is on the list of lost features if any of the bicycle's wires is identified as serving it,
  and `--without` is its only reason. For a brake cutoff, that's proved only of the levers that are found.

Both go by the glossary, and not by the plug. A ground or a supply that the glossary doesn't list for the
function may still be paired. A plug with none of the function's wires identified isn't listed as lost.

**A complete result** (src/assessment.stet, src/harness.stet, src/levers.stet, src/verdict.stet,
src/report.stet and src/main.stet)

- The bicycle has a brake cutoff. Every wire that's identified as a cutoff's is paired, and so isn't
  spare or left out.
- No wire, even a spare one, has a label that the glossary lists only as a cutoff's name.
- Each lever that's found has a wire that's paired with a cutoff's own terminal, and not a common one.
- Each of the bicycle's connectors that's named for a cutoff has a cutoff's own wire that's paired.
- So does any other connector that has a cutoff's label on it, if any of its wires is left over.
- A connector with a wire left over has no more grounds labeled as a cutoff's than it has that cutoff's own
  wires, and no more such supplies.
- No lever has wires on two of the bicycle's connectors that are named for cutoffs.
- Every terminal that's identified as a cutoff's is paired, spare or left out, unless it's for a common
  or an optional wire.
- No wire is left over unless it's spare or left out, and no pair is unmeasured.
- Only such a job exits with 0, or gets a report that starts with `Result: complete`.

**Plugs** (src/plugs.stet and src/sheet.stet)

- A plug is said to fit, directly or once it's repinned, only if both housings are known to be of one
  type, and one is male and the other female.
- Following its steps, if it has any, and pushing it in makes all of its listed connections and no
  others. The steps never leave two wires in one position. That holds for a plug to compare by eye too.
  Pins are taken to touch if their positions are the same word or number, as `03` and `3` are.
- A plug that's known not to mate with its socket needs an adapter, unless it's wired pin by pin. A
  straight one is accepted if and only if it makes all of the plug's listed connections and no others.
- A plug is left unconnected only if it has no pair. It's wired pin by pin only if it has a converted
  wire, or isn't paired one to one with a socket of its own.
- A plug with a converted wire is always wired pin by pin, and so is never said to fit. Just those plugs
  are picked for the warning about a converter.

### What's only tested

Each of these rests on tests alone:

- Reading the files' cells, and ignoring case, spaces and full-width forms in them. The proofs use the
  same lookup of a label or a name in the glossary as the program does.
- Which function a general word takes from its connector's other labels, and which instance of a
  function each of its wires is in. That includes which spare pins are in none, though it's proved that each
  of those repeats a wire that isn't spare.
- That an unidentified lever's common wires are held back, and its plug's other functions are wired.
- That a second lever on a plug is reported once, and that a cutoff with several wires of its own has them
  counted as one signal.
- That the controller's required functions and unknown terminals keep a result from being complete, and
  that a job with nothing open is called complete.
- Finding a pairing when there is one, which is compared with trying every way on up to five plugs a
  side, choosing among several, which further sockets are fed, and that colors don't change the choice.
- That the drawer doesn't change the pairs that are made first, that a converter is fitted when one
  suits, and which function gets which. Drawn jobs are compared with a plain reading of the rules.
- Looking up the names after `--without`, and that the rest of the job goes on. On drawn jobs, the
  connections and the result are compared with those of a bicycle that lacks the function. They can differ:
  if its plug also has a lever's `brake GND` but no cutoff's own wire, the job is incomplete.
- The reasons, the rest of the report and writing it out. On drawn jobs, a test follows the printed
  steps, or fits a straight adapter, and compares what would touch with the printed connections.
- That the command ends, and doesn't crash.

## Finding your way in the source

A job goes through the files in src/ in this order, and src/assessment.stet ties steps 2 to 4 together.

1. `sheet`, `glossary` and `drawer` read the files.
2. `labels` says what each pin does. `harness` makes each side's parts, with `gathering` and `levers`.
3. `pairing` searches for connections, and `wiring` refuses any that's unsafe.
4. `verdict` decides whether the job is complete.
5. `report` writes it out, with `plugs` and `leftovers`.

A file's own tests are beside it. The tests of whole jobs are in src/jobs/, by subject, and test/run.sh runs
the built command on large ones.
