// Does what the report says to do with each plug, and compares what touches with the connections.
import ./parts { Job, Parts, Socket }

// A plug that's to be pushed in, with the positions of the wires that its steps leave in it.
data Pushed { plug: Text, socket: Socket, positions: Map<Text, Int> }

fn Job.as_it_is(self, plug: Str, socket: Str) -> Pushed {
  Pushed {
    plug,
    socket: Socket.from_name(socket) else panic("it's a socket"),
    positions: Map.of(
      @wires.filter(row => row.connector == plug),
      row => (row.place, row.position),
    ),
  }
}

fn Job.follow(self, heading: Str) -> List<Pushed> {
  var plugs = List<Pushed>()
  for line in @report.section(heading) {
    match line {
      ["take", "out", place, ..] =>
        expect plugs[plugs.size - 1].positions.swap_remove(place) is not none
      ["move", place, .., position] =>
        plugs[plugs.size - 1].positions[place] = position.to_int() else panic("it's a number")
      [plug, "->", socket] => plugs.push(@as_it_is(plug, socket))
      else => panic("the line is a plug or a step")
    }
  }

  plugs
}

fn Job.makes_just_its_connections(self, pushed: Pushed) -> Bool {
  var made = Set<(Text, Text)>()
  for wire, position in pushed.positions {
    for terminal in @terminals {
      if terminal.connector == pushed.socket.name and terminal.position == position {
        made.add((wire, terminal.place))
      }
    }
  }

  var listed = @report.connections()
  listed.retain(
    ((wire, terminal)) => wire.cut(':').0 == pushed.plug
      or terminal.cut(':').0 == pushed.socket.name
  )
  made == listed
}

test "following the printed steps and pushing a plug in makes just the printed connections" (
  parts: Parts,
) {
  job = Job(parts)
  for (heading, mates) in [
    ("Plugs that fit directly", some(true)),
    ("Plugs that need repinning", some(true)),
    ("Plugs to compare by eye", none),
  ] {
    for pushed in job.follow(heading) {
      expect pushed.socket.mates == mates
      expect job.makes_just_its_connections(pushed)
      expect Set.of(pushed.positions.values()).size == pushed.positions.size
    }
  }
}

test "a straight adapter is warned of just if it wouldn't make the printed connections" (
  parts: Parts,
) {
  job = Job(parts)
  lines = job.report.section("Plugs that need an adapter")
  for at, line in lines {
    is_warned = lines.get(at + 1) is some(["a", "straight", "adapter", ..])
    if line is [plug, "->", socket, ..] and line.has("mate") {
      adapted = job.as_it_is(plug, socket.trim_suffix(":"))
      expect adapted.socket.mates == false
      expect is_warned != job.makes_just_its_connections(adapted)
    } else {
      expect not is_warned
    }
  }
}
