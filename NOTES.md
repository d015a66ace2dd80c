# Notes

## Rules that must always hold

1. Two pins are paired only if the glossary says that they do the same job. A color never decides.
2. Pins with incompatible directions are never paired, and pins with incompatible voltage ranges only
   through a converter. An output's range has to lie within its input's, so 0-12 V is never paired
   directly with an input for 0-5 V, or joined to one by splices.
3. No pin is used twice unless I declared it shareable.
4. No splice joins two of the controller's outputs, common wires aside. A further socket stays unfed if
   it would use even one. A two-way terminal counts as an output, so a two-way brake input stays unfed too.
5. A function is wired whole or not at all.
6. No row of my sheets vanishes unnoticed. Every pin on both is either paired or explained.
7. The result is never complete while anything still needs measuring.
8. The result is never complete unless my sheet shows a lever, and every lever that it shows, by a
   connector's name or by its labels, is wired. Neither a spare mark nor `--without` accepts the loss of one.
   Each connector that's named for a brake needs a cutoff's own wire paired, and two such connectors are
   never one lever. A wire that's left out may hide a lever's signal wherever a spare one may, unless it's a
   cutoff's, whose own lever is unmatched already.
9. The result is never complete while a brake input on the controller is unused, unless it's marked spare,
   or its function is left out by `--without`.
10. A plug is said to fit directly only if pushing it in makes the listed connections and no others. One
    whose housing doesn't mate goes without the warning only if a straight adapter does the same, or if it's
    wired pin by pin.
11. A plug with a converted wire is never said to fit, even after repinning, and always has its warning.
12. A converter never gets a voltage that it doesn't accept, and never gives one beyond the range of a
    pin that it reaches. The pin that it feeds takes nothing else.
13. I'm never told to fit more converters than I have, or one in a brake cutoff's wire.
14. Every pair that's made without converters stays as it is with them.
15. A function that's left out is never in the connections, and never uses up a converter. If the bicycle
    has it, it's always listed as lost.

## Other rules

### Reading the files

- A glossary is refused if a label has two meanings, or if a label or a name is only a color. Colors
  are known from a list of words, which has no codes of one or two letters, since `BK` may be a brake.
- A general word such as "signal" is unidentified if its connector has it twice, or if it could belong
  to two of the connector's functions. Common wires are exempt. A spare or left-out pin's label still
  tells what its connector's general words mean.
- A pin's position is compared as a number if it's all digits, so `03` is `3`, and else as a label is.
- Voltages are exact to a millivolt. An unknown column, or a cell that can't be read, refuses the file.
- Converters' names are compared as labels are. A file with headings and no rows is an empty drawer.

### Parts and levers

- A function's wires on separate connectors count as one part only if no wire repeats among them, apart
  from a spare pin that's simply left over.
- A plug with all of a function's wires, some of them spare, is a second part if the rest of the sheet has
  every wire too, or if its wires, common ones aside, are all spare. Otherwise it's the only part, with a
  wire moved. So a plug with a spare `B+` and a `B-`, and another `B+` on a ring, are wired as one battery.
- A lever isn't wired unless it has a wire that isn't common, even if the glossary calls that optional.
- An unidentified lever's common wires aren't paired for it or as single wires, and never count as
  another lever's, unless the plug has an identified lever too. They may still be paired for another
  function on the same plug.
- When a plug's grounds and supplies are counted against its signals, each of the glossary's common wires is
  counted by itself. If a cutoff has several wires of its own, its signals are the most that the plug has of
  any one. An optional one counts only if they all are. A plug with too few signals gets one unmatched
  lever, or none more if it has one with no signal already.

### Pairing

- A pair with an unknown direction or voltage is proposed, and marked MEASURE FIRST, unless what is
  known already rules it out. So a further socket whose direction isn't known is fed.
- Two-way pins need equal ranges, and so do outputs that are spliced together. Spliced inputs need a
  voltage in common. A ground is at 0 V.
- If a part has an optional wire, that wire needs a terminal like any other.
- When terminals run short, brake cutoffs come first, then required functions, then the others, and
  then common wires that belong to no function. Such a wire is held back while its plug has an
  unidentified pin.
- Among equals, a measured pair is chosen first, then a plug that lines up, and then the sheets' order.
  A splice, or a common wire from another function's plug, is the last resort.
- A function doesn't give up its own ground or supply to one that could simply swap with it.
- A shareable common wire goes to each of its functions' sockets.
- Two instances that share a wire, such as two lamps with one `+`, can't take it to two outputs. They share
  one socket if its terminals allow that, and otherwise the second is lost.
- If the controller has a required function twice, only one has to be wired.
- A plug whose type or gender isn't given doesn't make a result incomplete.

### Converters

- A converter's input has to accept the whole range of a two-way pin, or one of unknown direction, that
  shares its output. If that pin is unmeasured, its pair is marked MEASURE FIRST, so the job isn't complete,
  and rule 12 is applied to the pin once its range is known.
- A pair that two instances of a function share has one converter, and one line in "Converters to fit".
- A converter is never fitted just to feed a further socket.
- If a wire can't share a pin because a converter feeds it, the report says that the other's voltage differs.
- If converters could wire a function to several sockets, it takes the one that needs the fewest, and then
  the usual choice among equals. The file's order only chooses the converter for that socket.

### Functions that are left out

- A pin is left out only if every function that it serves is. One that it shares with a function that's
  kept is counted and explained as that function's, if it's left over. A pin that's unidentified, or a common
  wire that belongs to no function, isn't left out with the rest of its plug.
- A left-out function's common terminals are borrowed as readily as those of one that the bicycle lacks.
