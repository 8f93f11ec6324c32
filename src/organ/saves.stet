// The stores that are on their way to the disk, and the requests that have to wait for them.
part of organ

const max_saves = 64  // at once, so that a stalled disk can't take up all of the server's tasks

// A combination that has to reach the disk before its request is answered.
pub data Save { piston: Piston, combination: Combination }

// The request that's owed a reply when a save ends. A reply doesn't name its session, so once a
// newer one has begun at that address, the reply is only given to a repeat of the request.
// `cause` is for the history, since the console may have gone by then.
data Storer { id: SessionId, number: Int, cause: Cause, is_superseded: Bool = false }

fn Organ.is_saving_for(self, id: SessionId, number: Int) -> Bool {
  @saving.any((_, storer) => storer.number == number and storer.id == id)
}

// A piston that's being saved isn't recalled or stored, so its requests take effect in order.
// Nothing else waits for the disk.
fn Organ.must_wait(self, command: Command?) -> Bool {
  claim if result {
    (command is some(:recall(piston) | :store(piston, _)) and @saving.has(piston))
      or (command is some(:store(_, _)) and @saving.size >= 64)
  }

  match command {
    some(:recall(piston)) => @saving.has(piston)
    some(:store(piston, _)) => @saving.has(piston) or @saving.size >= max_saves
    else => false
  }
}

// Call this once for each Save, however it ended. Returns whether to send the reply now.
pub fn Organ.finish_save(edit self, piston: Piston, reply: Reply) -> Bool {
  spec id = (old @saving)[piston].id
  spec number = (old @saving)[piston].number

  claim (old @saving).get(piston) is some(storer) and result == not storer.is_superseded

  // A repeat of the store now gets its own reply, even if later requests have been carried out.
  claim if (old @sessions).turn(id, number) is :old | :repeat(_) {
    @sessions.turn(id, number) == :repeat(reply)
  }

  // It frees just that piston, and moves no key, knob or deadline.
  claim every other: Piston {
    @saving.get(other) == if other == piston { none } else { (old @saving).get(other) }
  }

  claim identical(self, Organ {
    ..old self,
    sessions: @sessions,
    saving: @saving,
    history: @history,
  })

  claim @sessions.is_played_as(old @sessions)
  claim every other: SessionId { @sessions.deadline(other) == (old @sessions).deadline(other) }

  // Nor can it have a request carried out twice, or skipped.
  claim @sessions.differs_only_in(id, old @sessions)
  claim @sessions.by_id.get(id)?.last_number == (old @sessions).by_id.get(id)?.last_number

  // A store is entered again if its save failed, and only then.
  claim if reply is :refused(refusal) {
    @has_entered(old self, (old @saving)[piston].cause, refusal)
  } else {
    @has_no_news(old self)
  }

  storer = @saving.swap_remove(piston) else panic("that piston isn't being saved")
  @sessions.keep_receipt(storer.id, storer.number, reply)
  if reply is :refused(refusal) { @enter(storer.cause, refusal: refusal) }
  not storer.is_superseded
}
