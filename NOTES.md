# Notes

## Open questions about the spec

- **Is a whole plug a second part if the function has no other whole one?** A plug has a spare `B+` and a `B-`,
  and another `B+` is on a ring. That's taken for one battery with a wire moved, and is wired. The plug counts
  as a second part if the rest of the sheet has every wire too, or if its wires, common ones aside, are all spare.

## Rules that must always hold

1. Two pins are paired only if the glossary says that they do the same job. A color never decides.
2. Pins with incompatible directions are never paired, and pins with incompatible voltage ranges only
   through a converter. An output's range has to lie within its input's, so 0-12 V is never paired
   directly with an input for 0-5 V, or joined to one by splices.
3. No pin is used twice unless I declared it shareable.
4. The result is never called complete while a brake cutoff is unmatched, or while anything still
   needs measuring.
5. A function is wired whole or not at all.
6. Every pin on both sheets is either paired or explained.
7. A plug is said to fit directly only if pushing it in makes the listed connections and no others.
8. The result is never complete while a lever that my sheet shows, by its connector's name or by its
   labels, is unwired, whatever I marked spare or left out. Nor is it if my sheet shows no lever.
9. An unused brake input on the controller blocks "complete" until it's marked spare, or its function is
   left out by `--without`.
10. The result is never complete unless each of the bicycle's connectors that's named for a brake has
    a cutoff's own wire paired. Two such connectors are never one lever.
11. A plug whose housing doesn't mate goes without the warning only if a straight adapter makes its
    listed connections and no others, or if it's wired pin by pin.
12. A converter never gets a voltage that it doesn't accept, and never gives one beyond the range of a
    pin that it reaches. The pin that it feeds takes nothing else.
13. I'm never told to fit more converters than I have, or one in a brake cutoff's wire.
14. A plug with a converted wire is never said to fit, even after repinning, and always has its warning.
15. Every pair that's made without converters stays as it is with them.
16. A function that's left out is never in the connections, and never uses up a converter.
17. A function that's left out of the bicycle is always listed as lost.
18. No row of my sheet vanishes unnoticed.
19. Feeding a further socket never joins two of the controller's outputs, common wires aside. Nor does any
    other splice. A two-way terminal counts as an output.
20. `--without` never accepts the loss of a lever. One that's left out is unwired, lost and unmatched.
21. A wire that's left out may hide a lever's signal wherever a spare one may. A cutoff's hides none, since
    its own lever is unmatched already.

## Other rules

- Labels match whole, ignoring case, spaces and full-width forms. Nothing is guessed from a near miss.
- A glossary is refused if a label has two meanings, or if a label or a name is only a color. Colors
  are known from a list of words, which has no codes of one or two letters, since `BK` may be a brake.
- A general word such as "signal" is unidentified if its connector has it twice, or if it could belong
  to two of the connector's functions. Common wires are exempt.
- A function's wires on separate connectors count as one part only if no wire repeats among them, apart
  from a spare pin that's simply left over. Its label still tells what its plug's general words mean.
- An unidentified lever's common wires aren't paired for it or as single wires, and never count as
  another lever's, unless the plug has an identified lever too. They may still be paired for another
  function on the same plug.
- When a plug's grounds and supplies are counted against its signals, each of the glossary's common wires is
  counted by itself. If a cutoff has several wires of its own, its signals are the most that the plug has of
  any one. An optional one counts only if they all are.
- A plug with too few signals gets one unmatched lever, or none more if it has one with no signal already.
- A lever isn't wired unless it has a wire that isn't common, even if the glossary calls that optional.
- When terminals run short, brake cutoffs come first, then required functions, then the others, and
  then common wires that belong to no function.
- Among equals, a measured pair is chosen first, then a plug that lines up, and then the sheets' order.
  A splice, or a common wire from another function's plug, is the last resort.
- A function doesn't give up its own ground or supply to one that could simply swap with it.
- A shareable common wire goes to each of its functions' sockets.
- A further socket whose direction isn't known is fed, and marked MEASURE FIRST.
- Two instances that share a wire, such as two lamps with one `+`, can't take it to two outputs. They share
  one socket if its terminals allow that, and otherwise the second is lost.
- If the controller has a required function twice, only one has to be wired.
- A pair with an unknown direction or voltage is proposed, and marked MEASURE FIRST, unless what is
  known already rules it out.
- Two-way pins need equal ranges, and so do outputs that are spliced together. Spliced inputs need a
  voltage in common. A ground is at 0 V.
- If a part has an optional wire, that wire needs a terminal like any other.
- A common wire that belongs to no function is held back while its plug has an unidentified pin.
- A common wire stays paired for one function even if another on the same plug is lost.
- A pin's position is compared as a number if it's all digits, so `03` is `3`, and else as a label is.
- A plug whose type or gender isn't given is never said to fit, but doesn't make a result incomplete.
- Voltages are exact to a millivolt. An unknown column, or a cell that can't be read, refuses the file.
- Converters' names are compared as labels are. A file with headings and no rows is an empty drawer.
- A converter's input is spliced as any input is. So it has to accept the whole range of a two-way pin,
  or one of unknown direction, that shares its output.
- A pair that two instances of a function share has one converter, and one line in "Converters to fit".
- A converter is never fitted just to feed a further instance on the controller.
- A wire that can't share a pin because a converter feeds it gets the reason of any unsafe splice.
- A converter may share an output with an unmeasured pin. That other pair is marked MEASURE FIRST, so the
  job isn't complete, and rule 12 is applied to the pin once its range is known.
- If converters could wire a function to several sockets, it takes the one that needs the fewest, and then
  the usual choice among equals. The file's order only chooses the converter for that socket.
- A pin is left out only if every function that it serves is. One that it shares with a function that's
  kept is counted and explained as that function's, if it's left over.
- `--without` doesn't change how labels are read. A pin that's unidentified, or a common wire that belongs
  to no function, isn't left out with the rest of its plug. A plug's name alone is no feature to lose.
- A left-out function's common terminals are borrowed as readily as those of one that the bicycle lacks.
