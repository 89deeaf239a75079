// Lemmas that keep the diary true as discs come and go.
part of garden

proof fn the_last_disc_alters_no_earlier_entry(
  diary: [Entry],
  shorter: [Contact],
  longer: [Contact],
  discs: [Disc],
) {
  require diary.size == discs.size > 0, differ_by_the_last(shorter, longer, discs)

  spec last = discs.size - 1
  claim is_faithful(diary, longer, discs)
    == (is_faithful(diary[..last], shorter, discs[..last])
      and are_counted(diary[last].counts, longer, discs, diary[last].rim))

  prove longer == shorter + longer[shorter.size..]
  prove every index, entry in diary[..last] {
    are_counted(entry.counts, longer, discs[..index + 1], entry.rim)
      == are_counted(entry.counts, shorter, discs[..last][..index + 1], entry.rim)
  }
}

proof fn a_pebble_alters_no_count(entry: Entry, contacts: [Contact], discs: [Disc], pebble: Disc) {
  require are_the_contacts(contacts, discs), are_counted(entry.counts, contacts, discs, entry.rim)

  claim are_counted(entry.counts, contacts, discs + [pebble], entry.rim)
}
