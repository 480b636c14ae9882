// The words that puzzles are made of. Any adjective suits any noun, and any noun any verb.

pub table Kind | words: Str {
  adjective    | adjectives
  noun         | nouns
  verb         | verbs
}

// The kinds of word that a line with this many words may have, in order.
pub table phrase_shapes(word_count: Size) -> List<List<Kind>> {
  2    => [[:adjective, :noun], [:noun, :verb]]
  3    => [[:adjective, :noun, :verb]]
  else => []
}

pub fn Kind.of_length(self, length: Size) -> List<Text> {
  @words.words().filter_map(word => if word.size == length { copy word } else { none })
}

const adjectives = """
  red old shy sly wet big odd sad icy wry hot new mad coy tan apt
  bold calm cozy damp glad keen kind lazy lost loud meek neat pale pink rare rude slow soft tall
  tame tidy tiny vain warm wild wise blue busy fair fine gray huge idle nice posh smug
  alert amber brave brisk clean crisp dizzy dusty eager fancy fuzzy giant grand green happy hasty
  jolly lucky merry muddy noble noisy plump proud quick quiet regal royal rusty silly smart soggy
  stern sweet tired witty young
  bouncy bright cheery clever clumsy dapper dreamy drowsy fierce fluffy frosty gentle gloomy golden
  grumpy humble hungry little lively lonely mellow mighty modest nimble polite purple scruffy shaggy
  silent silver sleepy sneaky speedy sturdy tender woolly
  ancient anxious bashful careful curious dancing elegant excited fearful gallant helpful hopeful
  jealous nervous patient playful prickly puzzled relaxed serious smiling spotted strange striped
  thirsty unlucky wistful worried
  careless charming cheerful dramatic fearless friendly generous graceful grateful peaceful restless
  sensible splendid startled stubborn tireless
  """

const nouns = """
  elk cod koi
  ants apes bats bees cats cows cubs deer dogs eels emus ewes hens jays mice owls oxen pigs
  pups rams rats yaks fish imps
  bears birds boars clams colts cooks crabs crows doves ducks elves fawns foxes frogs geese goats
  gulls hares hawks kings lambs larks lions mules moles moose moths newts ogres poets seals sheep
  slugs swans toads twins wasps worms wrens
  bakers camels clowns cranes eagles geckos ghosts giants gnomes herons hippos horses judges koalas
  lemurs llamas otters pandas pilots ponies queens ravens rhinos robins robots sharks sloths snails
  snakes squids storks tigers trolls whales wolves zebras
  artists badgers beavers beetles bunnies donkeys dragons falcons farmers ferrets goblins kittens
  knights lizards magpies monkeys oysters parrots pigeons pirates puffins puppies rabbits sailors
  spiders tailors turtles walkers weasels witches wizards wombats
  acrobats buzzards cheetahs crickets dolphins giraffes hamsters leopards lobsters mermaids
  peacocks pelicans penguins raccoons sparrows unicorns
  """

const verbs = """
  bow cry dig eat fly hop hum jog nap nod row run sew sit ski win beg mop
  bake chat cook dash dine dive doze draw grin hide hike jump knit leap nest play race read rest
  roam roar sail sigh sing skip spin sulk swim talk wade wait walk wave wink yawn
  agree argue blink blush chant cheer climb crawl dance dream drift feast float frown glide growl
  laugh march paint prowl relax shout skate sleep slide smile snack snore stare stomp swing think
  twirl waltz write
  babble bicker bounce cackle dawdle doodle escape fidget frolic gallop gather giggle gossip huddle
  juggle linger listen mumble mutter nibble paddle parade ponder prance ramble scurry shiver sneeze
  snooze splash stroll travel tumble waddle wander wobble wonder
  applaud chatter chuckle compete explore flutter grumble meander protest rejoice retreat scamper
  scatter shuffle slumber snuggle sparkle stretch stumble swagger tremble whisper whistle wrestle
  complain daydream disagree exercise hesitate meditate rehearse scramble scribble
  squabble stampede sunbathe
  """

test "every word is in lower case, and is listed once" {
  listed = Kind.all.flat_map(kind => kind.words.words().list())
  expect listed.all(word => word.bytes.all(byte => byte is 'a'..='z'))
  expect Set.of(listed).size == listed.size
}
