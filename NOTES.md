# Notes

## Open questions about the spec

- **Is a controller's unused brake input an "unmatched brake cutoff"?** It may mean that a lever was
  left off the bicycle's sheet, so the safer answer is taken: yes, until the mechanic marks that
  input `spare`. A bicycle with no brake cutoff on its sheet is never complete either.
- **Are ranges that only overlap compatible?** No. All that an output can give has to be within what
  the input accepts, so 0-12 V is never paired with an input for 0-5 V.
- **Should part of a function be wired when the rest can't be?** No, since a throttle without its
  ground can read as full throttle. The other wires are held back, and the report says so.

## Rules that must always hold

1. Two pins are paired only if the glossary says that they do the same job. A color never decides.
2. Pins with incompatible voltage ranges or directions are never paired.
3. No pin is used twice unless I declared it shareable.
4. The result is never called complete while a brake cutoff is unmatched, or while anything still
   needs measuring.
5. A function is wired whole or not at all.
6. Every pin on both sheets is either paired or explained.
7. A plug is said to fit directly only if pushing it in makes the listed connections and no others.
