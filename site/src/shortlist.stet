// The sites that are still in the running, once the reports and the player have had their say.
import ./game { Lead }

// The likeliest comes first.
pub fn in_the_running(leads: [Lead]) -> List<Lead> {
  claim is_permutation(
    result,
    leads.filter(lead => not lead.is_ruled_out and not lead.is_crossed_off),
  )

  leads
    .filter(lead => not lead.is_ruled_out and not lead.is_crossed_off)
    .sorted_by(lead => -lead.chance)
}

// Until something stands out, the order would mean nothing. But a player who has crossed a site off
// wants to know what's left, however faint its chances are.
pub fn likeliest(leads: [Lead]) -> List<Lead> {
  // The player is never sent back to a site that they've given up on, or to an impossible one.
  claim every lead in result { not lead.is_crossed_off and not lead.is_ruled_out }
  claim if any lead in leads { lead.is_crossed_off } {
    result.size == min(3, leads.count(lead => not lead.is_ruled_out and not lead.is_crossed_off))
  }

  var first = in_the_running(leads)
  first.truncate(3)
  if leads.any(lead => lead.is_crossed_off) { return first }
  first.filter(lead => lead.chance > 0.03)
}

test "faint chances are listed once a site is crossed off, and are left as they are" {
  var leads = [0.01, 0.9, 0.0, 0.02, 0.07].map(chance => Lead {
    site: (chance * 100.0).round().to_int_clamped(0, 100),
    chance,
    is_ruled_out: chance == 0.0,
  })

  expect likeliest(leads).map(lead => lead.site) == [90, 7]
  leads[1].is_crossed_off = true
  expect likeliest(leads).map(lead => lead.summary()) == ["7%", "2%", "1%"]
}
