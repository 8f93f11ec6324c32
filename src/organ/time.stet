// Time passing: the wind runs, and consoles that have gone silent are dropped.
part of organ

pub const tick = 100ms  // the longest that the organ goes without catching up, unless it's held up

// The organ's clock, which stands still until it catches up, and then moves by whole milliseconds.
// It's kept in the wind so that the two can't disagree.
fn Organ.caught_up_at(self) -> MonotonicTime { @wind.time }

// The wind runs meanwhile, with the pipes that sound now.
fn Organ.advance_clock(edit self, time: MonotonicTime) {
  claim @caught_up_at() <= time and time - @caught_up_at() < 1ms

  @wind.run_until(time)
}

pub fn Organ.is_behind(self, now: MonotonicTime) -> Bool { now - @caught_up_at() >= 1ms }

// If the organ has missed a whole tick it was held up, and couldn't hear its consoles. Call this
// before catching up. The first tick still counts, since the organ may have been listening, and so
// no run of pauses can keep a console forever.
pub fn Organ.allow_for_pause(edit self, now: MonotonicTime) {
  spec caught_up = (old self).caught_up_at()

  // **No pause costs a console more than 200 ms, or gives it more time than it had left.**
  claim every id, was in (old @sessions).by_id {
    left = was.expires_at - caught_up
    @sessions.deadline(id) is some(deadline)
      and if caught_up <= now { now + (left - 200ms) <= deadline <= now + left }
  }

  // Ordinary time always counts, and so does some of each pause.
  claim every id, was in (old @sessions).by_id {
    @sessions.deadline(id)
      == was.expires_at + if now - caught_up <= 200ms { 0s } else { now - caught_up - 100ms }
  }

  // Only deadlines move.
  claim identical(self, Organ { ..old self, sessions: @sessions })
  claim @sessions.differs_only_in_deadlines(old @sessions)

  pause = now - @caught_up_at() - tick
  if pause > tick {
    @sessions.postpone(pause)
    proof same_keys_same_pipes(old self, @sessions)
  }
}

// Brings the organ up to the present, and returns the sessions that ran out on the way. Call it
// before each message.
pub fn Organ.catch_up(edit self, now: MonotonicTime) -> List<Session> {
  // **No stuck notes.** A key is still held only if its console is in time, and either presses it
  // or had it caught by a console that's in time too.
  claim every id: SessionId {
    every key: Key {
      @sessions.holds(id, key)
        == ((old @sessions).is_alive(id, now)
          and ((old @sessions).presses(id, key) or any latcher: SessionId {
            (old @sessions).has_caught(latcher, id, key) and (old @sessions).is_alive(latcher, now)
          }))
    }
  }

  // Those keep their deadlines and latches, the rest are gone, no knob moves, and every save goes
  // on.
  claim every id: SessionId {
    if (old @sessions).is_alive(id, now) {
      @sessions.has_kept(id, old @sessions)
    } else {
      not @sessions.by_id.has(id)
    }
  }

  claim every latcher: SessionId {
    every holder: SessionId {
      every key: Key {
        @sessions.has_caught(latcher, holder, key)
          == ((old @sessions).has_caught(latcher, holder, key)
            and (old @sessions).is_alive(latcher, now)
            and (old @sessions).is_alive(holder, now))
      }
    }
  }

  claim identical(self, Organ {
    ..old self,
    sessions: @sessions,
    sounding: @sounding,
    wind: @wind,
    history: @history,
  })

  // **They share one entry,** unless no key comes up.
  claim if @sessions.has_same_keys(old @sessions) {
    @has_no_news(old self)
  } else {
    @has_entered(old self, :vanish, none)
  }

  var vanished = List<Session>()

  // All that have run out since the last call stop drawing air at the first one's deadline. To work
  // out the pipes again for each could stall a large organ until live consoles ran out too.
  if @sessions.first_deadline() is some(deadline) and deadline <= now {
    @advance_clock(deadline)
    vanished = @drop_expired(now)
  }

  @advance_clock(now)
  proof held_is_pressed_or_caught(@sessions)
  vanished
}

// Returns the sessions that it drops, and enters the keys that come up.
fn Organ.drop_expired(edit self, now: MonotonicTime) -> List<Session> {
  sounded = @sounding
  movers = @sessions.by_id.filter((_, session) => {
    session.expires_at <= now or not session.caught.is_empty()
  })

  vanished = @sessions.expire(now)
  @sounding = supply_wind(edit @wind, @layout.value, @registration, @sessions)
  up = keys_only_in(movers, @sessions.by_id)
  proof expiry_only_lifts(old self, self, movers, up)
  if not up.is_empty() {
    @enter(:vanish, Moves { up, silent: only_in(sounded.value, @sounding.value) })
  }

  vanished
}
