// The rules of play: who holds each rope. Nothing here waits or reads the clock.
import ./names { Name }
import ./row { Bell }

// A newcomer may take over the rope of a ringer who has been silent for this long.
pub const max_silence = 2m

pub data Ringer { name: Name, bell: Bell, last_heard: MonotonicTime }

pub type Tower { pub readonly ringers: List<Ringer> = [] }
  // **Rule 5.** No rope has two ringers, and no ringer has two ropes.
  claim every i in 0..@ringers.size {
    every j in 0..i {
      @ringers[j].bell != @ringers[i].bell and @ringers[j].name != @ringers[i].name
    }
  }

pub fn Tower.new() -> Tower { Tower {} }

// Something that everyone in the tower is told.
pub type News = took_rope(Name, Bell) | dropped_rope(Name, Bell) | lost_rope(Name, Bell)

pub type Refusal = has_no_rope | has_rope(Bell) | rope_is_held(Name) | all_ropes_held

pub fn Tower.ringer_named(self, name: Name) -> read Ringer? {
  @ringers.first_where(ringer => ringer.name == name)
}

pub fn Tower.ringer_of(self, bell: Bell) -> read Ringer? {
  @ringers.first_where(ringer => ringer.bell == bell)
}

// ## Ropes

fn Ringer.is_silent(self, now: MonotonicTime) -> Bool { now - @last_heard >= max_silence }

// Returns the lowest bell whose rope is free, or else one that may be taken over.
pub fn Tower.spare_bell(self, now: MonotonicTime) -> Bell {
  free = row.rounds.bells.first_where(bell => @ringer_of(bell) is none)
  free
    else @ringers.first_where(ringer => ringer.is_silent(now))?.bell
    else fail Refusal.all_ropes_held
}

pub fn Tower.take_rope(edit self, name: Name, bell: Bell, now: MonotonicTime) -> List<News> {
  // Nobody is pushed off a rope unless they've been silent for two minutes.
  claim every ringer in old @ringers {
    if now - ringer.last_heard < 2m { @ringers.has(ringer) }
  }

  if @ringer_named(name) is some(ringer) { fail Refusal.has_rope(ringer.bell) }
  var news = List<News>()
  if @ringer_of(bell) is some(holder) {
    if not holder.is_silent(now) { fail Refusal.rope_is_held(holder.name) }
    news.push(:lost_rope(holder.name, bell))
  }

  @ringers.retain(ringer => ringer.bell != bell)
  @ringers.push(Ringer { name, bell, last_heard: now })
  news + [:took_rope(name, bell)]
}

pub fn Tower.drop_rope(edit self, name: Name) -> List<News> {
  bell = @ringer_named(name)?.bell else fail Refusal.has_no_rope
  @ringers.retain(ringer => ringer.name != name)
  [:dropped_rope(name, bell)]
}
