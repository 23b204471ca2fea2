// Puts the tower's news and state into words.
import ./row
import ./tower { News, Refusal, Tower }

pub fn of_news(news: News) -> Text {
  match news {
    :took_rope(name, bell) => "{name} takes rope {bell}."
    :dropped_rope(name, bell) => "{name} lets go of rope {bell}."
    :lost_rope(name, bell) => "{name} has gone quiet, and loses rope {bell}."
  }
}

pub fn of_refusal(refusal: Refusal) -> Text {
  match refusal {
    :has_no_rope => "You have no rope. Type take to get one."
    :has_rope(bell) => "You already have rope {bell}. Type drop to let it go."
    :rope_is_held(name) => "{name} has that rope."
    :all_ropes_held => "All six ropes are taken. You can watch until one is free."
  }
}

pub fn of_ropes(tower: Tower) -> Text {
  ropes = row.rounds.bells.map(bell => "{bell} {tower.ringer_of(bell)?.name else "(free)"}")
  "Ropes: {ropes.join(", ")}"
}
