// Carrying out the acceptances, splits and rejections that the plan proposes.
part of lab

fn Lab.reach_verdicts(edit self) {
  while @plan.next_verdict(@ledger, @policy) is some(verdict) {
    match verdict {
      :accept(height) => {
        @accept(height)
        if @quarantine_suspects() { @revisit_rejections() }
      }
      :reject_front => @reject_front()
      :split_front => @split_front()
    }
  }
}

fn Lab.accept(edit self, height: Size) {
  accepted: List<ChangeId> = @ledger.line[@ledger.accepted_count..height]
  alarms = @ledger.results.filter(
    kept => not kept.is_pass
      and kept.stack.size <= height
      and @ledger.required.has(kept.phone.model)
  )
  if not @ledger.accept(height) { panic("the plan proposed a stack that hasn't passed") }

  for alarm in alarms { @runs[alarm.run].is_false_alarm = true }
  for done, id in accepted {
    // Only the changes that have yet to be settled are behind the ledger.
    invariant every place, change in @changes {
      change.id == place + 1 and (has_true_fate(change, @ledger) or accepted[done..].has(change.id))
    }

    @changes[id - 1].settle(:accepted(@ledger.acceptances.size - 1), @now)
  }

  @plan.drop_accepted(height)
  @stop_pointless_runs()
  @note(:accepted(accepted))
}

fn Lab.split_front(edit self) {
  front = @plan.batches[0]
  @note(:split(@ledger.line[front.first..front.height]))
  @plan.split_front()
}

fn Lab.reject_front(edit self) {
  id = @ledger.waiting()[0]
  if not @ledger.reject_front() { panic("the plan proposed a rejection without the evidence") }

  rejection = @ledger.rejections.size - 1
  for failure in @ledger.rejections[rejection].failures { @runs[failure.run].is_conviction = true }
  @changes[id - 1].settle(:rejected(rejection), @now)
  @plan.drop_from(@ledger.accepted_count)
  wasted = void_runs(edit @runs, id)
  @stop_pointless_runs()
  @note(:rejected(id, wasted))
}
