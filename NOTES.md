# Notes

## Open questions about the spec

- **Is a controller's unused brake input an "unmatched brake cutoff"?** It may mean that a lever was
  left off the bicycle's sheet, so the safer answer is taken: yes, until the mechanic marks that
  input `spare`. A bicycle with no brake cutoff on its sheet is never complete either.
- **Are ranges that only overlap compatible?** No. All that an output can give has to be within what
  the input accepts, so 0-12 V is never paired with an input for 0-5 V.
- **Should part of a function be wired when the rest can't be?** No, since a throttle without its
  ground can read as full throttle. The other wires are held back, and the report says so.

## Rules that must always hold

1. Two pins are paired only if the glossary says that they do the same job. A color never decides.
2. Pins with incompatible voltage ranges or directions are never paired.
3. No pin is used twice unless I declared it shareable.
4. The result is never called complete while a brake cutoff is unmatched, or while anything still
   needs measuring.
5. A function is wired whole or not at all.
6. Every pin on both sheets is either paired or explained.
7. A plug is said to fit directly only if pushing it in makes the listed connections and no others.

## Other rules

- Labels match whole, ignoring case, spaces and full-width forms. Nothing is guessed from a near miss.
- A glossary is refused if a label has two meanings, or if a label or a name is only a color.
- A general word such as "signal" is unidentified if its connector has it twice, or if it could belong
  to two of the connector's functions. Common wires are exempt.
- A function's wires on separate connectors count as one part only if no wire repeats among them.
- When terminals run short, brake cutoffs come first, then required functions, then the others, and
  then common wires that belong to no function.
- Among equals, a measured pair is chosen first, then a plug that lines up, and then the sheets' order.
  A splice, or a common wire from another function's plug, is the last resort.
- A pair with an unknown direction or voltage is proposed, and marked MEASURE FIRST, unless what is
  known already rules it out.
- Two-way pins need equal ranges, and so do outputs that are spliced together. A ground is at 0 V.
- If a part has an optional wire, that wire needs a terminal like any other.
- A common wire that belongs to no function is held back while its plug has an unidentified pin.
- A common wire stays paired for one function even if another on the same plug is lost.
- A plug whose type or gender isn't given is never said to fit, but doesn't make a result incomplete.
- Voltages are exact to a millivolt. An unknown column, or a cell that can't be read, refuses the file.
