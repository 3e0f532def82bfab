// The rules that every change has to keep. rules.stet has the test behind each.
part of state

pub State is saved_state.Stored {
  keeps_members = true
  keeps_jobs = true
  staff_role = secretary_rank

  fn add_to_change(before: State, edit after: State, edit tx: saved_state.Tx) {
    call_mail.forget_and_queue(before, edit after, edit tx)
  }

  // Who may change what. Each `proved require` holds for every mutation, even one that's added
  // later.
  fn rules(before: State, after: State, edit tx: saved_state.Tx) {
    // A new table won't compile until it's listed here, as a reminder to give it a rule.
    State {
      volunteers: _,
      members: _,
      ticks: _,
      hand_backs: _,
      calls: _,
      outcomes: _,
      reasons: _,
      mailed: _,
    } = after

    is_secretary = tx.role >= secretary_rank

    // This one isn't proved, since the server itself adds the first secretary.
    tx.guard_rule(
      "only the secretary changes another volunteer",
      is_secretary or rules.only_own_row(before, after, tx.user_id),
    )

    // Nor is this one, which is about the library's accounts. Only a secretary can remove another.
    tx.guard_rule(
      "an invitation ends when its sender stops being a secretary",
      not is_secretary or rules.invitations_have_senders(after, tx.members),
    )

    // Nor this, which is about the library's jobs. The rule about mail below goes by that record.
    tx.guard_rule(
      "a mail is only recorded as it's queued",
      rules.recorded_mails_are_queued(before, after, tx),
    )

    kept_roster = tx.keeps_rule(
      "only the secretary changes the list of members",
      is_secretary or rules.same_members(before, after),
    )
    proved require kept_roster

    kept_ticks = tx.keeps_rule(
      "only you can say whom you know",
      rules.only_own_ticks(before, after, tx.user_id),
    )
    proved require kept_ticks

    kept_hand_backs = tx.keeps_rule(
      "only you can hand a welcome back, or offer it again",
      rules.only_own_hand_backs(before, after, tx.user_id),
    )
    proved require kept_hand_backs

    kept_offers = tx.keeps_rule(
      "only you can set your limit, and your offer of welcomes",
      rules.only_own_limits(before, after, tx.user_id),
    )
    proved require kept_offers

    kept_callers =
      tx.keeps_rule("a confirmed call never changes hands", rules.no_call_moves(before, after))
    proved require kept_callers

    kept_holders = tx.keeps_rule(
      "a volunteer who holds any call, even a waived one, isn't removed",
      rules.callers_stay(before, after),
    )
    proved require kept_holders

    kept_calls = tx.keeps_rule(
      "only the secretary gives out a call, or ends someone else's",
      is_secretary or rules.only_own_calls(before, after, tx.user_id),
    )
    proved require kept_calls

    kept_news = tx.keeps_rule(
      "only the caller and the secretary record how a call went",
      is_secretary or rules.only_own_outcomes(before, after, tx.user_id),
    )
    proved require kept_news

    kept_waivers = tx.keeps_rule(
      "only the secretary waives a call, and only before it's been tried",
      rules.only_waives_untried(before, after, is_secretary),
    )
    proved require kept_waivers

    kept_welcomes = tx.keeps_rule(
      "a welcome is only given while no friend could take the call",
      rules.welcomes_replace_no_friend(before, after),
    )
    proved require kept_welcomes

    // This isn't an invariant, since earlier releases gave welcomes to people who had offered none.
    kept_welcome_limits = tx.keeps_rule(
      "nobody is given more welcomes than they offered, or offers fewer than they hold",
      rules.within_welcome_limits(before, after),
    )
    proved require kept_welcome_limits

    kept_wanted = tx.keeps_rule(
      "a call is only given for an undecided member, to someone who is willing",
      rules.new_calls_are_wanted(before, after),
    )
    proved require kept_wanted

    kept_told = tx.keeps_rule(
      "nobody is given a call without a mail, then or within the hour before",
      rules.new_calls_are_mailed(before, after, tx.now),
    )
    proved require kept_told

    kept_finished = tx.keeps_rule(
      "a finished call stays for as long as its answer does",
      rules.finished_calls_stay(before, after),
    )
    proved require kept_finished

    kept_explained = tx.keeps_rule(
      "a reason stays for as long as its answer does",
      rules.reasons_stay(before, after, tx.now),
    )
    proved require kept_explained
  }

  // How the tables agree. A release also tests these on the rows that it starts with.
  fn invariants(before: State, after: State, edit checks: saved_state.Checks) {
    kept_friends = checks.keeps_rule(
      "only a welcome comes from a stranger",
      rules.callers_are_friends(before, after),
    )
    proved require kept_friends
    proved require if terms.is_valid(before) and checks.have_passed() {
      terms.callers_are_friends(after)
    }

    kept_limits = checks.keeps_rule(
      "nobody has more calls than they offered to make",
      rules.within_limits(before, after),
    )
    proved require kept_limits

    kept_shares =
      checks.keeps_rule("nobody offers more welcomes than calls", rules.offers_fit(before, after))
    proved require kept_shares

    kept_paid = checks.keeps_rule(
      "a call is only waived while its member has renewed",
      rules.waivers_fit(before, after),
    )
    proved require kept_paid

    kept_reasons = checks.keeps_rule(
      "a reason belongs to the caller of a member who left",
      rules.reasons_fit(before, after),
    )
    proved require kept_reasons
    proved require if terms.is_valid(before) and checks.have_passed() {
      terms.reasons_are_the_callers(after)
    }

    kept_tidy = checks.keeps_rule(
      "nothing is kept about a member who has been removed",
      rules.rows_have_members(before, after),
    )
    proved require kept_tidy

    // So every State that a query can see is valid, and other proofs may rest on that.
    proved require if terms.is_valid(before) and checks.have_passed() { terms.is_valid(after) }
  }
}
