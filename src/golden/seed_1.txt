Walter, a beekeeper: “Am I on? Is this it? I'm after that song about a coal mine. I can see the sleeve now, all green. It came out the year of the big swarm, so 1970.”
Anything stand out? “The strings come in at the end.”
A man or a woman? “It's a woman, with a lovely voice.”
Who was it by? “The Wooden Postmen put it out.”
It was Canary Blues by The Wooden Postmen, 1967. Not “from 1970”: Walter was thinking of the 1970 cover by The Paper Badgers.

Hamish, a shepherd: “I'm ringing from the barn. I'm after that song about a phone call. The Electric Strangers put it out. There's a little bit on the flute.”
What color sleeve? “I can see the sleeve now, all yellow.”
What sort of music? “You'd file it under reggae.”
What year was it? “It came out the winter of the deep snow, so 1979.”
It was Hotline Serenade by Connie Navarro, 1979. Not “by The Electric Strangers”: Hamish was thinking of Connie Navarro's old band, The Electric Strangers.

Dolores, a dance teacher: “Darling! At last! Have you got the one about a boxer? It's fast. You'd lose a shoe. That's Vera Emmet singing.”
What sort of music? “It's a country number.”
What year was it? “It came out the year I won the cup, so 1971.”
Anything stand out? “Somebody's let a banjo in.”
It was Midnight Southpaw by The Crooked Lanterns, 1971. Not “Vera Emmet sings”: Dolores was thinking of the 1972 cover by The Accidental Ushers.

Dennis, a night porter: “Quiet night in the lobby. I'm after that song about a garden. There's a little bit on the flute. It came out the summer I got married, so 1976.”
Who was it by? “It's by The Marble Arrows, I'm certain.”
What color sleeve? “The sleeve was yellow.”
Fast or slow? “It's fast. You'd lose a shoe.”
It was One More Rosebud by The Marble Arrows, 1976. Not “with flute”: Dennis was thinking of the track beside it, One More Ghost.

Noreen, a ferry cook: “Shout, I'm by the engine. There's this song about a snowstorm. The sleeve was orange. It's by The Sunday Satellites, I'm certain.”
Anything stand out? “You have to do the handclaps.”
A man or a woman? “A woman sings it.”
What sort of music? “It's a blues number.”
It was Nobody's Icicle by Queenie Gaines, 1983. Not “by The Sunday Satellites”: Noreen was thinking of Queenie Gaines's old band, The Sunday Satellites.

Priya, a night nurse: “I have five minutes. There's this song about a gambler. That's Yvonne Tandy singing. It goes at a steady walking pace.”
What year was it? “It came out the spring I left home, so 1970.”
What sort of music? “It's a rock number.”
Anything stand out? “You have to do the handclaps.”
It was One More Jackpot by The Paper Badgers, 1970. Not “Yvonne Tandy sings”: Priya was thinking of the band with Yvonne Tandy, but this one has Desmond Osei.

Bev, a cab dispatcher: “Hold on, car nine. Hello! I'm after that song about a ghost. It's a jazz number. It came out the winter the twins came, so 1971.”
From what town? “The act came from Ashby.”
Who was singing? “That's June Baptiste singing.”
Anything stand out? “There's a great big saxophone solo.”
It was One More Ghost by The Sleepy Orchids, 1962. Not “from 1971”: Bev was thinking of its 1971 reissue on Simply Sleepy Orchids.

Sid, an insomniac: “It's kept me up all week. There's this song about a circus. Somebody's let a banjo in. The Sunday Satellites put it out.”
What color sleeve? “I can see the sleeve now, all black.”
What year was it? “It came out the fall I broke my leg, so 1976.”
What sort of music? “You'd file it under folk.”
It was Hey, Tightrope! by The Sunday Satellites, 1982. Not “from 1976”: Sid was thinking of the 1976 cover by Ray Lacey.
