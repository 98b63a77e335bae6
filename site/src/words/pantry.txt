ash bat bee bog bud bun cat cup dew dog eel elk fig fog fox gas gem goo ham hat hen hot hum ice jam
log map mud nap net nut oak oat ore owl pea pie pot pup rat red sap sea sun tar tea toe web wet yam
zoo
aloe aqua area aria barn bath bean bear beat bell bird blob boat boil bolt boom boot brew burp cake
calm camp cave clam clay coal coat comb corn crab crow dawn deer dirt dove drip drum duck dune dusk
dust echo fern fire fish flag flow foam frog glow glug goat gold gong gulp hail harp hawk heat herb
hill hiss hoot horn idea iris iron kelp kiln kite kiwi lake lamb lamp lava leaf lime lion loaf loam
loop lute melt milk mint mist mole moon moss moth nest newt note oboe ooze opal oven palm pear peat
pine plop plum poem pond pool puff rain reed reef rice road rock root rose rust sail salt sand seal
seed ship silt slug snow soap soda soil song soot soup star stew swan taco tent tide toad tofu tree
tuba tuna tune warm wasp wave wind wolf wood worm wren yeti
acorn adobe amber apple audio bacon bagel banjo basil basin beach berry birch bison bloom bongo
bread brine brook broth camel canoe cello chalk chant chime choir chord cider cloud cocoa comet
coral crane cream creek croak crumb crust daisy dough dream drift eagle earth eerie ember fairy
feast field flame flint flute frost fruit fudge gecko ghost giant gloop goose grape grass gravy
guava heart heron honey horse house igloo jelly juice koala ladle lemon light llama lotus lunar
magic magma mango maple marsh melon moose mouse music night oasis ocean olive onion opera orbit
otter panda pasta peach pearl piano pilot pizza plant plume quail queen quiet radio raven river
robin robot salad sauce shark sheep shell slate slime sloth slurp smoke snail snake spark spell
spoon squid steam stone storm sugar swamp syrup tempo thyme tiger toast torch train troll trout
tulip viola voice waltz water whale wheat witch yeast zebra
almond amoeba autumn badger bamboo banana basalt basket beacon beaver beetle bobcat breeze bridge
bubble burble burrow butter cactus candle canyon carrot castle cavern cheese cherry chorus cinder
clover cobweb coffee cookie copper cosmos coyote crater desert donkey dragon falcon fiddle flower
forest fossil galaxy garden garlic geyser ginger goblin gravel guitar gurgle hiccup iguana island
jungle kettle kitten lagoon lizard magnet mantle marble meadow melody meteor mirror monkey muffin
nebula noodle nutmeg orange oyster parrot peanut pebble pepper pickle picnic pigeon pirate planet
pocket potato potion puddle puffin pumice rabbit radish raisin rhythm riddle ripple rocket rumble
salmon shadow shrimp silver simmer sizzle sludge spider splash spring sprout spruce stream summer
summit sunset teapot toffee tomato toucan tundra turnip turtle valley velvet violin waffle walnut
walrus willow winter wizard wombat
anemone apricot avocado balloon bassoon biscuit blanket blossom boulder bramble buffalo cabbage
caldera caramel catfish cheetah chimney coconut compass cricket crystal cupcake custard dolphin
drizzle eclipse emerald feather firefly giraffe glacier gorilla granite hammock hamster harmony
harvest iceberg lantern leopard lobster lullaby mammoth mermaid mineral monsoon monster morning
mustard oatmeal ocarina octopus orchard pancake peacock pelican penguin phantom piccolo popcorn
prairie pretzel pudding pumpkin raccoon rainbow ravioli seagull seaweed sequoia sparrow spinach
squelch sunbeam sunrise tadpole tapioca thistle thunder tornado trumpet tugboat ukulele unicorn
vanilla volcano whisper whistle
aardvark antelope asteroid bagpipes barnacle blizzard broccoli bullfrog campfire cauldron chestnut
chipmunk cinnamon clarinet cucumber daffodil daydream dinosaur doughnut drumbeat dumpling elephant
eruption flamingo fountain fumarole goldfish hedgehog honeybee kangaroo lavender lemonade macaroni
macaroon mandolin marigold meringue midnight moonbeam mosquito mountain mushroom nocturne obsidian
platypus porridge raindrop reindeer sailboat sandwich seahorse seashell snowball squirrel stardust
starfish sunshine tortoise treasure triangle trombone twilight umbrella windmill woodland
