# Reviews

## 2027-01-08, of 042ca08

One bug was found, and it errs on the safe side. No job was seen to panic, or to be called complete with
an identified lever unwired.

**Tried.** Odd voltages, encodings, quotes, control characters, pipes, swapped and doubled files, and
each way of writing `--without`. 120,000 random jobs, with and without converters and left-out functions,
were checked for panics and missing reasons. Half of them were also checked for unexplained pins, pairs
that converters moved, and results that the rows' order changed. In 60,000 more, which had no splices,
every wire was paired just when an independent matching could pair them all. 80 functions that were short
of grounds took 5 s.

The cases below use examples/glossary.csv, and the headings `connector,pin,label,direction,volts,use`.

### Bug: a controller's brake ground is called an unmatched cutoff, even when it's paired

The controller has two brake inputs, and their one ground is on a connector of its own:

    bicycle                           controller
    left brake,1,signal,out,0-5       K1,1,brake signal,in,0-5
    left brake,2,GND,ground,          K2,1,brake signal,in,0-5
    right brake,1,signal,out,0-5      K3,1,brake GND,ground,,shareable
    right brake,2,GND,ground,

**The right answer** is `Result: complete` and exit 0. Both levers and both inputs are wired, and every pin
on both sheets is paired and measured, which is all that README.md's "When it's complete" asks.

**The program** prints those four pairs, and nothing lost or left over, but exits with 1:

    Result: INCOMPLETE
      Unmatched brake cutoff on the controller: brake (K3)

Marking K3 spare, the usual way to settle an input, unwires both levers. The job is complete if K3 is
labeled just `GND`, or if there's only one lever and one input. The same happens to two full brake sockets
whose Hall-effect levers share `aux,1,刹车5V,out,5,shareable`.

### For the owner to decide

Each of these was seen, and most are what README.md or NOTES.md says. The first four could hurt most.

1. **Should `--without headlight` be able to unwire a brake?** The bicycle has `lever,1,brake signal`, and
   a plug `bar` with `brake GND`, `headlight +` and `headlight -`, as README.md advises for a spread lever.
   The job is complete. With `--without headlight`, it's INCOMPLETE and the lever isn't wired at all. The
   reasons are "no ground wire was found for this brake" and "no signal wire was found for this brake", and
   nothing says that the option did it. This is the second open question in NOTES.md.
2. **Should a shareable input be spliced to a second output that nothing needs?** A motor whose three
   phases are `shareable`, on a controller for two motors, is wired to both sets of phases, and the job is
   complete. So is a shareable headlight to two 6 V sockets. One socket would do, and joining two driven
   outputs could burn the controller.
3. **May a second lever be marked spare if its label is loose?** A plug named `brake` with `left brake
   signal`, `GND` and a spare `signal` gives a complete job, and the step "take out brake:2 signal". So
   does a spare plug named `right brake 2`, which you've already accepted.
4. **Should a left-out function's plug stay powered?** With `--without 仪表`, a plug `仪表` with `speed`, `5V`
   and `GND` still has the last two in the connections as single wires, since the glossary doesn't list
   them for the speedometer.
5. **Is a plug's name enough to list it as lost?** A plug named `headlight`, whose wires `L+` and `L-` are
   unknown and spare, gives a complete job under `--without headlight`, and no lost feature (rule 17).
6. **Should spare marks and `--without` add up?** A plug `throttle` has `5V`, `throttle signal`, `GND` and a
   spare `reverse signal`, and the job is complete. `--without throttle` makes it INCOMPLETE, since `GND` is
   left over as the reverse's. Adding `--without reverse` settles it.
7. **Is an unused brake ground an unused brake input?** A controller's plug `刹车` with `高刹` and `地线` is an
   "unmatched brake cutoff" even with `高刹` wired to the lever, until `地线` is marked spare. A test asks for
   this, but neither README.md nor NOTES.md says it.
8. **Should two levers be able to share a ground on a third plug?** If `left brake` and `right brake` have only
   a `signal` each, and `bar` has a shareable `brake GND`, neither lever is wired.
9. **Should `--converters` be refused if it's given twice?** Only the last file is used, with no warning, so a
   feature is called lost that the first file would save.
10. **May the rows' order change the result?** A 5 V lever and a shareable 12 V one, with inputs for 0-12,
    0-5 and 0-12 V, are complete if the 12 V lever is listed first, and otherwise INCOMPLETE. In 13 of the
    random jobs the order changed the result too. In the five that were read, it chose an unmeasured pair.
