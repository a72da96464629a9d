// The name of what follows a load that's over, for the big button and the certificate.
import ../game

pub fn way_on() -> Text {
  season = game.season else return "Dig a new load"
  if season.is_over() { "See the account" } else { "On to day {season.day()}" }
}
