// Hellos, and the numbering that has each request carried out once and in order.
part of organ

pub fn Organ.greet(edit self, id: SessionId, name: Name, now: MonotonicTime) -> Reply {
  // A new console has one timeout in which to make a request. It's refused only if the organ is
  // full of consoles that are in use.
  claim if result is :welcome(_) {
    @sessions.deadline(id) == now + @sessions.timeout
  } else {
    identical(self, old self) and @sessions.is_full()
  }

  // It moves no key or knob, and no console that has made a request loses its place or its time.
  claim @sessions.is_played_as(old @sessions)
  claim identical(self, Organ { ..old self, sessions: @sessions, saving: @saving })
  claim every other, session in (old @sessions).by_id {
    identical(@sessions.by_id.get(other), session)
      or (session.last_number == 0 and (old @sessions).by_id.size >= 256)
  }

  // Every save goes on, and just those from this address are superseded.
  claim if result is :welcome(_) {
    every piston: Piston {
      @saving.get(piston) == (old @saving).get(piston).map(storer => Storer {
        ..storer,
        is_superseded: storer.is_superseded or storer.id.address == id.address,
      })
    }
  }

  @sessions.join(id, name, now) catch refusal { return :refused(refusal) }
  for _, edit storer in @saving {
    if storer.id.address == id.address { storer.is_superseded = true }
  }

  :welcome(id.token)
}

// A store's reply has to wait for its save.
pub type Answer = reply(Reply) | save(Save)

// The request is a store that's still being saved, or it's next and can't begin until a save ends.
spec fn Organ.awaits_disk(self, id: SessionId, request: Request) -> Bool {
  match @sessions.turn(id, request.number) {
    :old | :repeat(_) => any _, storer in @saving {
      storer.id == id and storer.number == request.number
    }
    :next => @must_wait(request.command)
    :early(_) | :no_session => false
  }
}

// `stored` is what the piston holds, if the request is to recall one.
pub fn Organ.answer(
  edit self,
  id: SessionId,
  request: Request,
  stored: Combination?,
  now: MonotonicTime,
) -> Answer {
  spec is_waiting = (old self).awaits_disk(id, request)
  spec is_due = (old @sessions).turn(id, request.number) is :next and not is_waiting

  // **A slow disk never costs a console its session,** as long as it goes on asking. Only its
  // deadline moves.
  claim if is_waiting {
    result == :reply(:busy)
      and @sessions.is_renewed(id, now, old @sessions)
      and identical(self, Organ { ..old self, sessions: @sessions })
  }

  // Any other request that's repeated, late or early changes nothing, so it can't keep a console
  // alive.
  claim if not is_due and not is_waiting { identical(self, old self) }

  // The rest use up their numbers, and except for `bye`, give their consoles one more timeout.
  claim if is_due {
    if request.command is some(:change(:bye)) {
      not @sessions.by_id.has(id)
    } else {
      @sessions.deadline(id) == now + @sessions.timeout
        and @sessions.by_id[id].last_number == request.number
    }
  }

  // **No request touches another console's keys or deadline,** except to catch or free keys.
  claim spares_others(old @sessions, @sessions, id, request.command)

  // **`unlatch` never cuts off a key that anyone is still pressing.**
  claim if request.command is some(:change(:unlatch(_))) {
    cuts_off_no_finger(old @sessions, @sessions)
  }

  // **A key that wasn't caught comes up when it's released.**
  claim if is_due
      and request.command is some(:change(:release(keyboard, notes)))
      and has_keys(@layout.value, keyboard, notes) {
    lifts_just_the_uncaught(@layout.value, old @sessions, @sessions, id, keyboard, notes)
  }

  // **A valid command does what it means, and any other is refused and moves nothing.**
  claim if is_due {
    if request.command is some(command)
        and is_valid(@layout.value, command, stored, old @history.newest) {
      (old self).is_answered(command, result) and @has_obeyed(old self, id, command, stored)
    } else {
      result is :reply(:refused(_))
        and @sessions.is_played_as(old @sessions)
        and identical(@registration, old @registration)
    }
  }

  // **A store is busy until its save ends,** whatever its console has sent since.
  claim @has_noted_save(old self, id, request, result)

  // Meanwhile, nobody recalls that piston's old combination, or races to store another.
  claim if request.command is some(:recall(piston) | :store(piston, _))
      and (old @saving).has(piston) {
    result is :reply(_) and identical(@registration, old @registration)
  }

  // **Whatever it moves is in one entry.** Only a poll or a `ping` that isn't refused has none.
  claim if is_due {
    @has_entered_request(old self, (old @sessions).by_id[id].name, request, result)
  }

  // Only time moves air.
  claim @wind.has_same_air(old @wind)

  match @sessions.turn(id, request.number) {
    :no_session => :reply(:no_session)
    :old | :repeat(_) if @is_saving_for(id, request.number) => @keep_waiting(id, now)
    :old => :reply(:old)
    :repeat(reply) => :reply(reply)
    :early(missing) => :reply(:resend(missing))
    :next if @must_wait(request.command) => @keep_waiting(id, now)
    :next => @take_turn(id, request, stored, now)
  }
}

// Carries out or refuses a console's next request, which uses up its number.
fn Organ.take_turn(
  edit self,
  id: SessionId,
  request: Request,
  stored: Combination?,
  now: MonotonicTime,
) -> Answer {
  proved require @sessions.by_id.has(id)

  answer = @run_and_enter(id, request, stored)
  spec played = self
  @sessions.advance(id, if answer is :reply(reply) { reply } else { :busy }, now)
  if request.command is some(:store(_, _)) and answer is :reply(refused) {
    @sessions.keep_receipt(id, request.number, refused)
  }

  proof numbering_undoes_nothing(old @sessions, played, @sessions, id, request.command)
  proof playing_does_no_harm(@layout.value, old @sessions, @sessions, id, request.command)
  answer
}

// The delay is the organ's own, so it doesn't count against the console.
fn Organ.keep_waiting(edit self, id: SessionId, now: MonotonicTime) -> Answer {
  @sessions.renew(id, now)
  :reply(:busy)
}
