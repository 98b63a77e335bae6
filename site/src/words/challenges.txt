12 pot peat crater
24 tea taco butter soup macaroni
42 net tide lagoon boat shrimp lobster
40 ginger nap stone daydream net lion
56 loop sparrow tortoise tadpole chime zoo
56 loop aardvark dolphin marsh rust oatmeal
40 stone dinosaur tent custard tundra foam
40 cherry trombone aria cup plume galaxy
24 donkey camp kangaroo road gravel pudding
30 chipmunk owl melody ash tortoise whale
24 cavern sailboat dusk macaroni shrimp pilot
30 clam tea wizard rocket maple squirrel
24 bobcat loam pot daydream balloon robot
40 mouse root chipmunk acorn lobster bear
40 toe dusk porridge sauce toad prairie
42 walnut dawn rat caramel bison oboe
24 soup peanut pot walnut stardust birch
30 oyster yam broth mountain slime beetle
40 tree snail squirrel lobster shrimp pie
40 stardust waltz loam tar bagel comb
40 camel reed snowball wet snow fire
56 bagpipes yeti sizzle bamboo avocado popcorn
24 wood raindrop muffin ginger bubble train
30 camel wet forest iris rat puddle
30 giant gem carrot hawk fossil wind
40 creek goldfish root triangle pot lion
40 lamb fumarole nutmeg boot banjo slurp
42 cocoa pie potato pretzel bun stream
24 daydream bud poem comet dove radish
40 crane raindrop rust field puddle vanilla
30 panda breeze rat train newt goose
30 wombat log witch lagoon birch cake
42 forest catfish pot hum aardvark mint
42 raisin tornado rat pudding shark herb
40 daffodil falcon oat bongo wood banjo
42 honeybee owl echo cavern grass cricket
42 hammock canyon tar stone flower loam
56 marigold rust stream cupcake moon burble
24 broccoli crater drum rose bee cupcake
42 ham salmon trumpet kangaroo orchard bagpipes
24 dog idea cherry campfire camel ship
40 onion foam drumbeat tornado magma smoke
56 wasp magma antelope bee drizzle mist
30 puffin tea snowball ship waltz cauldron
30 hawk umbrella carrot cat peanut honey
56 ash monsoon dragon mandolin drizzle tide
42 daffodil butter tree pea turnip chimney
24 treasure bath basalt ukulele anemone zoo
24 wood elephant goblin trombone goo blanket
30 kite hat walrus maple brine mosquito
24 shadow iron hedgehog violin basil reed
40 slurp meteor sea wasp bridge doughnut
24 sunset pea twilight squirrel chord barn
42 meteor oat feather flint teapot soot
24 macaroni fox pirate iris brook hail
42 bat radish steam broth phantom harmony
40 trombone oat magnet jelly loaf apricot
30 gas crust puddle gurgle sloth mosquito
30 pond map macaroon honeybee cobweb light
24 spruce salt chestnut sailboat tent onion
56 sandwich bison soap toad dolphin pea
40 poem horse macaroni pumice mango wombat
40 drip island moonbeam brook robin campfire
56 seal fig mandolin trumpet mineral cake
30 pear hot treasure robin fruit cavern
24 sprout crow elephant rhythm house ooze
42 wet porridge cherry apricot beaver net
30 tortoise lagoon bud worm sailboat dough
40 gravel owl doughnut dough log oven
42 beetle soil pea pumpkin tugboat ocean
40 daydream plum oak giant prairie walrus
56 marigold gas pickle apricot foam rice
40 basket cinnamon plum coat drip oasis
42 phantom dog parrot dust falcon ginger
24 spider sandwich aloe bison stew ship
40 wave oyster eruption frog tempo storm
40 eruption feast ship yam popcorn starfish
24 potion boil marigold glacier teapot red
24 log pear shrimp maple mandolin blob
42 rabbit hiss pup igloo sunrise whisper
30 winter moth woodland brook mammoth nut
56 trombone loaf thistle heart cavern wind
24 garlic lemonade glug toe spinach forest
40 moonbeam burble frog cloud heart tuba
30 rock noodle web grass tempo banjo
24 loop galaxy net dinosaur lullaby cupcake
42 thunder owl fossil crow ham tomato
40 ore shadow fire storm dew stardust
30 garden yam porridge swamp earth lake
42 sandwich iguana bee pie shark tadpole
40 hawk lemonade syrup violin creek turnip
40 tortoise zebra palm kettle cactus raccoon
30 yam mandolin basket amber peat river
30 basin toe spider kangaroo flow oat
42 squirrel magnet corn granite bog rabbit
40 cookie road mandolin willow stream torch
42 oak audio nutmeg quiet tuna eclipse
24 idea macaroon dragon stardust trumpet snowball
42 kitten stone toe volcano acorn pepper
30 cinder marigold dawn bath dog pilot
24 bath kangaroo walnut audio hen cherry
40 cavern eruption toad glow melt torch
30 bagel falcon wet apricot camel melon
56 hot hawk asteroid river moss cupcake
40 flower wet pasta opera seahorse idea
56 dusk cauldron granite chalk breeze pine
56 monkey fountain lute red drizzle sap
24 snowball root puffin gecko bun tent
30 planet drum toe falcon glow ghost
42 beacon zoo giraffe tadpole kiwi cocoa
42 sunrise bobcat bun coal gem ice
24 fox lavender forest chorus bagel aria
42 ice moonbeam ginger summit horn crystal
42 leopard melody jam catfish giant pocket
24 beat bagpipes amoeba cosmos cookie pizza
42 mineral ripple tea camp rice hen
40 raindrop iris toucan heron meadow treasure
42 rat tuba ripple boom pancake bud
42 salt pickle gem peat mermaid bridge
30 splash tar camel squelch sprout piano
42 orchard owl rabbit tortoise thunder lobster
56 mint platypus gorilla firefly barnacle field
30 puddle storm pea poem cheese flower
56 mustard soil broccoli carrot dumpling calm
56 heat sunshine whale pot flamingo balloon
30 raisin loaf gem lava lemonade drift
56 buffalo raindrop soap lemon ripple pear
40 snowball comb witch bread soap sap
42 cat cherry unicorn meringue lagoon hoot
42 seahorse sea corn dolphin garlic croak
24 nocturne marble wood trombone radio aardvark
24 tea midnight potion melon warm cocoa
30 sludge web trout rocket net swan
42 apricot net canyon oven plop acorn
24 treasure tuba garden troll toe riddle
56 octopus gulp elephant fountain caldera jam
24 rat bridge asteroid ladle turtle comb
56 eclipse campfire clam mouse boom trombone
42 giraffe elk breeze magic coal brew
30 fig almond audio chorus brew web
24 asteroid bolt basalt tortoise chalk beat
40 elephant spell fire spinach sun aria
40 hail chestnut flint giant bell crystal
30 puff nap trombone bobcat oboe igloo
24 clarinet dew melody cello elk beat
40 toffee trombone wasp train sunshine leaf
40 walnut tortoise rose house bagpipes gravy
30 ore ripple snowball pebble summer quail
24 boom wet windmill triangle giant radish
42 fox lobster potato whale voice chipmunk
56 thyme iris cinnamon gorilla magnet chestnut
56 koala macaroni wind biscuit foam toast
42 jam snowball dawn orange caramel copper
30 milk honeybee net peanut house marsh
42 winter pie granite ukulele bird river
30 garden ocean owl drumbeat ham volcano
40 raindrop burble bear map plum gravy
56 rat spruce loam mushroom cheese morning
56 sunrise boat sailboat wasp map flamingo
24 cave garlic pea treasure lobster badger
56 treasure dirt dolphin oatmeal ripple tortoise
56 flamingo moss drizzle fruit audio salmon
40 magnet windmill toad shell kangaroo mantle
40 barn doughnut flower nap hoot fudge
42 lullaby goo toffee rabbit drift thistle
24 raindrop basalt toe biscuit star monkey
30 broth goblin net cucumber bamboo hammock
30 herb teapot windmill red opera gold
42 monster chorus hat soap opal pool
40 guitar treasure rose pond apple coal
24 fiddle drumbeat bear spark pepper dust
30 coral wet cheese chorus sunrise gas
42 flute beacon goo cheese phantom ooze
56 road tortoise banjo barn lagoon sequoia
56 taco stone campfire gorilla shark heart
42 wizard toad hot tomato snowball blossom
30 pot elephant oyster raven teapot peacock
42 mist cheese ore prairie basalt porridge
30 magic potato hen net soil lemonade
30 ham fire almond pelican amber pot
56 rain platypus geyser ravioli cheese sea
42 dusk oyster net night monster flute
30 basalt porridge bog pool wet tulip
24 lagoon raindrop poem tuba dinosaur snake
30 horse guitar ham drum cherry leaf
42 pup riddle barnacle lion mineral newt
30 burrow goo moth chalk moonbeam vanilla
42 walrus platypus hen biscuit prairie spell
56 squirrel basil newt leopard hoot wave
30 dusk pebble eruption rat falcon torch
42 gravel waltz fog coal campfire anemone
56 audio twilight mint plant spinach monster
30 toast eel gravel tuna plant toe
56 goldfish plum eagle mustard peacock cello
24 sap fumarole aloe campfire toffee oatmeal
30 pot wave rhythm eagle cauldron coal
56 foam obsidian parrot flute caldera syrup
24 brew lavender oat pasta gem calm
42 tea gorilla chorus volcano bloom net
42 burrow train cat seagull clarinet peach
