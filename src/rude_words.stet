// Common English slurs and obscenities, which no built puzzle may show. The list ends this file.
import ./board { Glyph }
import ./notation

// Whether this line has a listed word as a whole word. One inside a longer word doesn't count.
pub fn are_in(line: [Glyph]) -> Bool {
  claim result == any word in notation.format_text(line).words().list() { listed.has(word) }

  notation.format_text(line).words().any(word => listed.has(word))
}

const listed: List<Text> = with_plurals.words().map(word => copy word)

const with_plurals = """
  abo abos anus anuses arse arses arsehole arseholes ass asses asshole assholes bastard bastards
  beaner beaners bitch bitches blowjob blowjobs bollock bollocks boner boners boob boobs bugger
  buggers bullshit bullshits chink chinks clit clits cock cocks cocksucker cocksuckers coolie
  coolies coon coons crap craps cum cums cunt cunts dago dagoes dagos damn damns darkie darkies
  darky dick dicks dickhead dickheads dildo dildos dyke dykes fag fags faggot faggots fuck fucks
  fucked fucker fuckers fucking golliwog golliwogs gook gooks gyp gyps homo homos honky honkies
  injun injuns jap japs jizz jizzes kaffir kaffirs kike kikes kraut krauts lesbo lesbos
  motherfucker motherfuckers negro negroes negros nig nigs nigga niggas nigger niggers paki pakis
  penis penises piss pisses pissed pissing poof poofs poofter poofters porn porns prick pricks
  pussy pussies raghead ragheads rape rapes redskin redskins retard retards sambo sambos shat shit
  shits shite shites shitty skank skanks slut sluts spastic spastics spaz spazzes spic spics spick
  spicks squaw squaws tard tards tit tits titty titties towelhead towelheads tranny trannies turd
  turds twat twats wank wanks wanker wankers wetback wetbacks whore whores wog wogs wop wops yid
  yids
  """
