// Small generated bicycles and controllers, described without the program's own types.

pub table Feature | label: Str {
  brake           | "brake"
  throttle        | "throttle"
}

// The top of a signal's range, which starts at 0 V.
pub table Level | cell: Str | top: Int? {
  five          | "0-5"     | 5
  twelve        | "0-12"    | 12
  unmeasured    | "?"       | none
}

// A plug with a signal pin. A bicycle's always has a ground, and its pins are never shareable.
pub data Plug {
  feature: Feature,
  level: Level,
  has_supply: Bool,
  has_ground: Bool,
  is_shareable: Bool,
}

pub type Plugs = List<Plug> where 1 <= it.size <= 5

pub type Duty = signal(Feature, Level) | supply | ground

// One row of a sheet.
pub data Lead { plug: Size, duty: Duty, is_shareable: Bool }

pub fn bike_leads(plugs: [Plug]) -> List<Lead> {
  controller_leads(plugs.map(plug => Plug {
    ..plug,
    has_supply: plug.has_supply or plug.feature == :throttle,
    has_ground: true,
    is_shareable: false,
  }))
}

pub fn controller_leads(plugs: [Plug]) -> List<Lead> {
  var leads = List<Lead>()
  for at, plug in plugs {
    lead = Lead {
      plug: at,
      duty: :signal(plug.feature, plug.level),
      is_shareable: plug.is_shareable,
    }

    leads.push(lead)
    if plug.has_supply { leads.push(Lead { ..lead, duty: :supply }) }
    if plug.has_ground { leads.push(Lead { ..lead, duty: :ground }) }
  }

  leads
}

pub fn rows(leads: [Lead], is_bike: Bool, colors: [Str] = []) -> Text {
  (toward_controller, toward_bike) = if is_bike { ("out", "in") } else { ("in", "out") }
  var text = ""
  for at, lead in leads {
    (pin, cells) = match lead.duty {
      :signal(feature, level) => (1, "{feature.label} signal,{toward_controller},{level.cell}")
      :supply => (2, "5V,{toward_bike},5")
      :ground => (3, "GND,ground,0")
    }

    usage = if lead.is_shareable { "shareable" } else { "" }
    gender = if is_bike { "male" } else { "female" }
    text.add("P{lead.plug},{pin},{cells},{usage},SM-3,{gender},{colors.get(at) else ""}\n")
  }

  text
}
