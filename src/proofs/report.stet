// A lemma for the proof that nothing that's put in the report is lost as it grows.
part of report

pub proof fn still_shows(text: [u8], longer: [u8], sites: Sites, tiers: Tiers) {
  require longer.starts_with(text)
  claim every gap: Gap {
    if shows(text, sites, tiers, gap) { shows(longer, sites, tiers, gap) }
  }
}
