// Which services `--tier` chooses. It only narrows what's reported, so the pairing and the
// assessment never see it.
import ./inventory { Positive }
import ./sites { ServiceId, Sites }

// The tiers from 1 to `last`.
pub data Tiers { last: Positive }

pub const all_tiers = Tiers { last: Int.max_value() }

pub Tiers is FromText {
  misfit = "must be a whole number, 1 or more"

  fn read(text: Str) -> Tiers? {
    if text.is_empty() or not text.bytes.all(byte => byte.is_digit()) { return none }

    // A number that's too large for an Int is past every tier that an inventory can give.
    number = text.to_int() else return all_tiers
    Tiers { last: try Positive.of(number) }
  }
}

pub Tiers is Shown {
  fn text(self) -> Text { "{@last}" }
}

pub spec fn is_chosen(sites: Sites, tiers: Tiers, id: ServiceId) -> Bool {
  sites.services.get(Int(id)) is some(service) and 1 <= service.tier <= tiers.last
}

pub fn Tiers.has(self, sites: Sites, id: ServiceId) -> Bool { sites.services[id].tier <= @last }

// The most critical come first.
pub fn Tiers.services(self, sites: Sites) -> List<ServiceId> {
  claim every id: ServiceId { result.has(id) == is_chosen(sites, self, id) }

  sites.services_by_tier().filter(id => @has(sites, id))
}

pub fn Tiers.count_left_out(self, sites: Sites) -> Int {
  sites.services.count(service => service.tier > @last)
}
