# Notes

## Open questions about the spec

- **Should a plug that's wired pin by pin get the warning about a straight adapter, if its housing
  doesn't mate either?** It doesn't, since it has no "doesn't mate with" line, and the ticket's case 4
  shows none. Its own line already says to wire it pin by pin. So rule 11 leaves those plugs out.
- **May one lever be spread over two plugs that are both named for a brake?** It may, if the glossary
  gives the cutoff two wires of its own and each plug lists a different one. Each plug then has an own
  wire paired, as rule 10 asks, so the job can be complete, though they could be halves of two levers.

## Rules that must always hold

1. Two pins are paired only if the glossary says that they do the same job. A color never decides.
2. Pins with incompatible voltage ranges or directions are never paired. An output's range has to lie
   within its input's, so 0-12 V is never paired with an input for 0-5 V, or joined to one by splices.
3. No pin is used twice unless I declared it shareable.
4. The result is never called complete while a brake cutoff is unmatched, or while anything still
   needs measuring.
5. A function is wired whole or not at all.
6. Every pin on both sheets is either paired or explained.
7. A plug is said to fit directly only if pushing it in makes the listed connections and no others.
8. The result is never complete while a lever that my sheet shows, by its connector's name or by its
   labels, is unwired, whatever I marked spare. Nor is it if my sheet shows no lever.
9. An unused brake input on the controller blocks "complete" until it's marked spare.
10. The result is never complete unless each of the bicycle's connectors that's named for a brake has
    a cutoff's own wire paired.
11. A plug whose housing doesn't mate goes without the warning only if a straight adapter makes its
    listed connections and no others.

## Other rules

- Labels match whole, ignoring case, spaces and full-width forms. Nothing is guessed from a near miss.
- A glossary is refused if a label has two meanings, or if a label or a name is only a color. Colors
  are known from a list of words, which has no codes of one or two letters, since `BK` may be a brake.
- A general word such as "signal" is unidentified if its connector has it twice, or if it could belong
  to two of the connector's functions. Common wires are exempt.
- A function's wires on separate connectors count as one part only if no wire repeats among them.
- An unidentified lever's common wires aren't paired for it or as single wires, and never count as
  another lever's. They may still be paired for another function on the same plug.
- A lever isn't wired unless it has a wire that isn't common, even if the glossary calls that optional.
- When terminals run short, brake cutoffs come first, then required functions, then the others, and
  then common wires that belong to no function.
- Among equals, a measured pair is chosen first, then a plug that lines up, and then the sheets' order.
  A splice, or a common wire from another function's plug, is the last resort.
- A function doesn't give up its own ground or supply to one that could simply swap with it.
- A wired function whose wires are shareable also feeds any unused instance on the controller. A
  shareable common wire goes to each of its functions' sockets.
- If the controller has a required function twice, only one has to be wired.
- A pair with an unknown direction or voltage is proposed, and marked MEASURE FIRST, unless what is
  known already rules it out.
- Two-way pins need equal ranges, and so do outputs that are spliced together. Spliced inputs need a
  voltage in common. A ground is at 0 V.
- If a part has an optional wire, that wire needs a terminal like any other.
- A common wire that belongs to no function is held back while its plug has an unidentified pin.
- A common wire stays paired for one function even if another on the same plug is lost.
- A pin's position is compared as a number if it's all digits, so `03` is `3`, and else as a label is.
- A plug whose type or gender isn't given is never said to fit, but doesn't make a result incomplete.
- Voltages are exact to a millivolt. An unknown column, or a cell that can't be read, refuses the file.
