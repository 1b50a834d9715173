// What a song can be about, and a line from it.

// A song's title is built around one of its subject's `title_words`.
pub table Subject | phrase: Str      | title_words: Str {
  lighthouse      | "a lighthouse"   | "Lighthouse Keeper Beacon Foghorn"
  train           | "a night train"  | "Sleeper Platform Boxcar Whistle"
  dog             | "a lost dog"     | "Mongrel Stray Hound Collar"
  astronaut       | "an astronaut"   | "Rocket Orbit Spaceman Countdown"
  wedding         | "a wedding"      | "Bride Bouquet Chapel Veil"
  flood           | "a flood"        | "Levee Flood Sandbag Rowboat"
  boxer           | "a boxer"        | "Southpaw Contender Glove Knockout"
  circus          | "a circus"       | "Trapeze Clown Tightrope Ringmaster"
  letter          | "a love letter"  | "Postcard Envelope Postmark Letter"
  robbery         | "a bank robbery" | "Getaway Bandit Alibi Vault"
  ghost           | "a ghost"        | "Phantom Attic Shiver Ghost"
  diner           | "a diner"        | "Waitress Jukebox Coffee Diner"
  horse           | "a racehorse"    | "Longshot Jockey Saddle Derby"
  garden          | "a garden"       | "Marigold Greenhouse Rosebud Scarecrow"
  telephone       | "a phone call"   | "Operator Payphone Hotline Switchboard"
  snow            | "a snowstorm"    | "Blizzard Snowman Icicle Snowdrift"
  car             | "an old car"     | "Jalopy Hubcap Headlight Roadster"
  gambler         | "a gambler"      | "Joker Jackpot Dealer Wager"
  miner           | "a coal mine"    | "Canary Pithead Miner Shovel"
  whale           | "a whale"        | "Harpoon Leviathan Humpback Whale"
}

pub table lyric(subject: Subject) -> Str {
  :lighthouse => "Ninety-nine steps, and I light it for you"
  :train      => "Wake me at the border, if the border's still there"
  :dog        => "I leave the gate open, I leave the bowl full"
  :astronaut  => "I can cover our whole street with my thumb"
  :wedding    => "There's rice in my pockets ten years on"
  :flood      => "The piano went by at a quarter to four"
  :boxer      => "Count slower, mister, I'm nearly up"
  :circus     => "You said you'd catch me, and mostly you did"
  :letter     => "Four pages of weather, and then the P.S."
  :robbery    => "I kept the motor running, I'm running it still"
  :ghost      => "I don't mind the cold spot, it's where you sat"
  :diner      => "Two eggs, no questions, and pie to go"
  :horse      => "Forty to one, and she knew it too"
  :garden     => "All that you planted came up anyway"
  :telephone  => "One more coin, and I'll get to the point"
  :snow       => "The roads are all closed, so you might as well stay"
  :car        => "She only starts downhill, and so do I"
  :gambler    => "I'd have quit while ahead, if I'd ever been"
  :miner      => "Save me some daylight, I'm up at six"
  :whale      => "She looked at the boat, and she let us go"
}
