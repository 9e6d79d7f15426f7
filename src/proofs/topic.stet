// The lemmas that tie a topic's readers and log to shares.stet and fairness.stet.
part of topic

proof fn allowances_cover_shares(readers: [Reader], count: Int) {
  require everyone_can_pay(readers), 0 <= count <= readers.size
  claim shares.total_share(backlogs(readers), backlogs(readers)[..count])
    <= total_allowance(readers[..count]) * shares.grains_per_page()
  decreases count

  if count > 0 { allowances_cover_shares(readers, count - 1) }
}

proof fn exact_bills_are_paid(readers: [Reader], bills: [Bill]) {
  require bills.size == readers.size, not is_overdrawn(readers, bills)
  require every i, bill in bills { bill.is_exact(backlogs(readers), backlogs(readers)[i]) }
  claim everyone_can_pay(readers)
}

proof fn backlogs_match(readers: [Reader], log: Log) {
  require have_whole_messages(readers, log)
  claim fairness.backlogs_of(inboxes_of(readers, log.messages)) == backlogs(readers)
}

proof fn is_already_settled(readers: [Reader], log: Log) {
  spec inboxes = inboxes_of(readers, log.messages)

  require have_whole_messages(readers, log), has_distinct_ids(readers), everyone_can_pay(readers)

  claim is_settled(inboxes, inboxes)

  backlogs_match(readers, log)
}

proof fn sorting_loses_nothing(
  wanted: [Inbox],
  unsorted: [Reader],
  sorted: [Reader],
  messages: [List<u8>],
) {
  require is_permutation(sorted, unsorted),
    loses_only_what_it_must(wanted, inboxes_of(unsorted, messages))
  claim loses_only_what_it_must(wanted, inboxes_of(sorted, messages))

  permutation_map(sorted, unsorted, reader => reader.inbox(messages))
}

proof fn inboxes_after_leave(readers: [Reader], messages: [List<u8>], id: ReaderId) {
  claim inboxes_of(readers.filter(reader => reader.id != id), messages)
    == after_leave(inboxes_of(readers, messages), id)
}
