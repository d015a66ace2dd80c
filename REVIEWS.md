# Reviews

## 2027-01-08, of 042ca08

One bug was found, and it errs on the safe side. No job was seen to panic, or to be called complete with
an identified lever unwired.

**Tried.** Odd voltages, encodings, quotes, control characters, pipes, swapped and doubled files, and
each way of writing `--without`. 120,000 random jobs, with and without converters and left-out functions,
were checked for panics and missing reasons. Half of them were also checked for unexplained pins, pairs
that converters moved, and results that the rows' order changed. In 60,000 more, which had no splices,
every wire was paired just when an independent matching could pair them all. 80 functions that were short
of grounds took 5 s.

The cases below use examples/glossary.csv, and the headings `connector,pin,label,direction,volts,use`.

### Bug: a controller's brake ground is called an unmatched cutoff, even when it's paired

The controller has two brake inputs, and their one ground is on a connector of its own:

    bicycle                           controller
    left brake,1,signal,out,0-5       K1,1,brake signal,in,0-5
    left brake,2,GND,ground,          K2,1,brake signal,in,0-5
    right brake,1,signal,out,0-5      K3,1,brake GND,ground,,shareable
    right brake,2,GND,ground,

**The right answer** is `Result: complete` and exit 0. Both levers and both inputs are wired, and every pin
on both sheets is paired and measured, which is all that README.md's "When it's complete" asks.

**The program** prints those four pairs, and nothing lost or left over, but exits with 1:

    Result: INCOMPLETE
      Unmatched brake cutoff on the controller: brake (K3)

Marking K3 spare, the usual way to settle an input, unwires both levers. The job is complete if K3 is
labeled just `GND`, or if there's only one lever and one input. The same happens to two full brake sockets
whose Hall-effect levers share `aux,1,刹车5V,out,5,shareable`.

### For the owner to decide

Each of these was seen, and most are what README.md or NOTES.md says. The first four could hurt most.

1. **Should `--without headlight` be able to unwire a brake?** The bicycle has `lever,1,brake signal`, and
   a plug `bar` with `brake GND`, `headlight +` and `headlight -`, as README.md advises for a spread lever.
   The job is complete. With `--without headlight`, it's INCOMPLETE and the lever isn't wired at all. The
   reasons are "no ground wire was found for this brake" and "no signal wire was found for this brake", and
   nothing says that the option did it. This is the second open question in NOTES.md.
2. **Should a shareable input be spliced to a second output that nothing needs?** A motor whose three
   phases are `shareable`, on a controller for two motors, is wired to both sets of phases, and the job is
   complete. So is a shareable headlight to two 6 V sockets. One socket would do, and joining two driven
   outputs could burn the controller.
3. **May a second lever be marked spare if its label is loose?** A plug named `brake` with `left brake
   signal`, `GND` and a spare `signal` gives a complete job, and the step "take out brake:2 signal". So
   does a spare plug named `right brake 2`, which you've already accepted.
4. **Should a left-out function's plug stay powered?** With `--without 仪表`, a plug `仪表` with `speed`, `5V`
   and `GND` still has the last two in the connections as single wires, since the glossary doesn't list
   them for the speedometer.
5. **Is a plug's name enough to list it as lost?** A plug named `headlight`, whose wires `L+` and `L-` are
   unknown and spare, gives a complete job under `--without headlight`, and no lost feature (rule 17).
6. **Should spare marks and `--without` add up?** A plug `throttle` has `5V`, `throttle signal`, `GND` and a
   spare `reverse signal`, and the job is complete. `--without throttle` makes it INCOMPLETE, since `GND` is
   left over as the reverse's. Adding `--without reverse` settles it.
7. **Is an unused brake ground an unused brake input?** A controller's plug `刹车` with `高刹` and `地线` is an
   "unmatched brake cutoff" even with `高刹` wired to the lever, until `地线` is marked spare. A test asks for
   this, but neither README.md nor NOTES.md says it.
8. **Should two levers be able to share a ground on a third plug?** If `left brake` and `right brake` have only
   a `signal` each, and `bar` has a shareable `brake GND`, neither lever is wired.
9. **Should `--converters` be refused if it's given twice?** Only the last file is used, with no warning, so a
   feature is called lost that the first file would save.
10. **May the rows' order change the result?** A 5 V lever and a shareable 12 V one, with inputs for 0-12,
    0-5 and 0-12 V, are complete if the 12 V lever is listed first, and otherwise INCOMPLETE. In 13 of the
    random jobs the order changed the result too. In the five that were read, it chose an unmeasured pair.

## 2027-01-08, of 49279c7

Three bugs were found, and all err on the safe side. Two cases for the owner, 11 and 12, don't: each gives
a complete job with a lever unwired.

**Tried.** This review looked at plugs with several functions, repeated wires, and whether the reasons are
true. 20,000 bicycles were each given a controller that mirrored them, where every plug should fit. In
40,000 random jobs, the reasons that name a terminal in use were compared with the connections, and jobs
were run again with fewer pins shareable or more spare. 1,500 jobs of up to 16 functions, short of grounds
and with a drawer, took under a second each, and a glossary of 3,000 functions took 1.5 s. The example's
files were cut at every byte, and tried with other line endings, stray quotes and a link. Nothing panicked.

The cases below use examples/glossary.csv. Unless they give others, their headings are
`connector,pin,label,direction,volts,use`. Those that show no lever also have this one:

    bicycle                           controller
    left brake,1,signal,out,0-5       刹车,1,信号,in,0-5
    left brake,2,GND,ground,          刹车,2,地线,ground,

### Bug: a function that's wired is also called lost, if its plug repeats a wire that's marked spare

    bicycle                           controller
    battery,1,B+,out,48               电源,1,B+,in,36-60
    battery,2,B-,ground,              电源,2,B-,ground,
    battery,3,B+,out,48,spare

**The right answer** is `Result: complete` and exit 0. Every wire is paired or marked spare, and every pair
is measured, which is all that README.md's "When it's complete" asks. Even if pin 3 is a second battery,
marking it spare is how its loss is accepted, and its only other wire is paired.

**The program** connects pins 1 and 2, lists `battery` under "Features that will be lost", and exits with 1:

    Result: INCOMPLETE
      Not wired, and not marked spare: battery

The same happens to a headlight with two `headlight +` wires and one `-`, if the second beam is spare. The
job is complete if the spare wire's label is erased, or if it's the controller that repeats the pin.

### Bug: two plugs that fit directly are to be wired pin by pin, with their levers crossed

The headings are `connector,pin,label,direction,volts,plug,gender`.

    bicycle                                   controller
    left,1,brake signal,out,0-5,SM-3,male     K1,1,brake signal,in,0-5,SM-3,female
    left,2,GND,ground,                        K1,2,GND,ground,
    left,3,speed,in,0-12                      K1,3,ignition,in,36-60
    right,1,brake signal,out,0-5,SM-3,male    K2,1,brake signal,in,0-5,SM-3,female
    right,2,GND,ground,                       K2,2,GND,ground,
    right,3,ignition,out,48                   K2,3,speed,out,0-12

**The right answer** has `left -> K2` and `right -> K1` under "Plugs that fit directly". Each matches its
socket pin for pin. SPEC.md promises to say which plugs fit, and NOTES.md puts a plug that lines up before
the sheets' order.

**The program** sends the left lever to K1 and its `speed` to K2, and the right plug the other way. The job
is complete, but the mechanic takes apart two plugs that he could have pushed in:

    left -> K1, K2: wire it pin by pin, along with right
    right -> K1, K2: wire it pin by pin, along with left

It gives the right answer if K2's rows come first.

### Bug: the report says that the controller lacks a terminal that it has

The controller has two ring terminals for the battery, and a lead for an alarm that isn't used:

    bicycle                           controller
    battery,1,B+,out,48               T1,1,B+,in,36-60
    battery,2,B-,ground,              T2,1,B-,ground,
                                      alarm,1,B+,out,36-60,spare

**The right answer**, if the battery is to be lost at all (case 13), is a true reason: `B+` is on two
connectors, so T1 and T2 weren't taken for one part. SPEC.md promises to explain every wire left over.

**The program** says `battery:2: the controller has no negative terminal for it`, and then lists `T2:1 B-` as
left over. Nothing points to the alarm's row, though the job is complete without that row.

### For the owner to decide

Each of these was seen. The numbers go on from the first review's, and the first two could hurt most.

11. **Should a cell be able to span rows?** Two ditto marks, typed by hand, are read as one quoted cell, and
    the rows between them vanish with no warning. With the headings `connector,pin,label,direction,volts,note`,
    the bicycle has `left,1,high brake,out,48,"` and then `right,1,high brake,out,48,"`, and the controller has
    just `K,1,高刹,in,12-60`. The job is complete, and the report never mentions the right lever. That's correct
    CSV, and a spreadsheet would have escaped the marks.
12. **Does `right brake GND` show a second lever?** A plug `bar` has `left brake signal`, `left brake GND`, a
    spare wire with no label, and `right brake GND`. With one brake input and a free `GND` elsewhere, the job
    is complete, and both grounds count as the left lever's. README.md allows it, since the plug has a
    cutoff's own wire, but rule 8 in NOTES.md seems not to. It's close to case 3.
13. **Should a spare pin keep a function's connectors apart?** In the third bug, the alarm's spare lead loses
    the battery, as NOTES.md's rule on repeated wires says. So does a spare second `B+` on a bicycle whose
    `B+` and `B-` are on separate connectors.
14. **Should each of a plug's grounds be needed by all of its instances?** A plug has `left brake signal`,
    `left brake GND`, `right brake signal` and `right brake GND`, and the controller has one two-pin brake
    socket. Neither lever is wired, though one would fit. A throttle with two `GND` wires is lost too, if
    one is marked spare.
15. **Should a single wire outrank a converter?** A throttle's signal needs a converter that's in the drawer.
    A lone `USB,1,GND` takes the throttle socket's ground first, so the throttle is lost. A shareable 48 V lamp
    likewise takes both headlight sockets, and leaves none for a 6 V lamp. Both follow from rule 15.
16. **May a motor's phases be proposed for the Hall inputs?** A plug `M` has unmeasured `U`, `V` and `W`, with
    `hall 5V`, `GND`, and `H1` to `H3`, which the glossary lacks. The phases are read as the Hall signals, and
    paired with the 0-5 V inputs, with steps to repin them. They're marked MEASURE FIRST.
17. **Should a pin be listed to measure if that would let a converter suit?** A 6 V headlight whose direction
    is `?` is lost to a 48 V socket, with a step-down in the drawer. Nothing is under "Still to measure".
