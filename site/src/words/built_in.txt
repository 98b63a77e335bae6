ace act add ado aft age ago aha aid ail aim air ale all alp amp and ant any ape app apt arc are ark
arm art ash ask asp ate auk awe awl axe aye
baa bad bag bah ban bar bat bay bed bee beg bet bib bid big bin bit boa bob bod bog boo bop bot bow
box boy bra bro bud bug bun bur bus but buy bye
cab cad cam can cap car cat caw cob cod cog con coo cop cot cow coy cry cub cud cue cup cur cut
dab dad dam day den dew did die dig dim din dip doc doe dog don dot dry dub dud due dug duh dun duo
dye
ear eat ebb eek eel egg ego eke elf elk elm emu end eon era ere err eve ewe eye
fab fad fan far fat fax fed fee fen few fez fib fig fin fir fit fix flu fly fob foe fog fop for fox
fro fry fun fur
gab gag gal gap gas gee gel gem get gig gin gnu gob god goo got gum gun gut guy gym
had hag ham has hat hay hem hen her hew hex hey hid him hip his hit hmm hob hod hoe hog hop hot how
hub hue hug huh hum hut
ice icy ilk ill imp ink inn ion ire irk its ivy
jab jam jar jaw jay jet jib jig job jog jot joy jug jut
keg ken key kid kin kit koi
lab lad lag lap law lax lay lea led lee leg lei let lid lie lip lit lob log loo lop lot low lox lug
lye
mad man map mar mat maw max may men met mew mid mix mob mod mom moo mop mow mud mug mum
nab nag nap nay net new nib nil nip nit nod nor not now nub nun nut
oaf oak oar oat odd ode off oft ohm oil old one ooh opt orb orc ore our out owe owl own
pad pal pan par pat paw pay pea peg pen pep per pet pew pie pig pin pip pit ply pod pop pot pow pox
pro pry pub pug pun pup put
rad rag ram ran rap rat raw ray red ref rep rev rib rid rig rim rip rob rod roe rot row rub rue rug
rum run rut rye
sac sad sag sap sat saw sax say sea see set sew she shy sin sip sir sis sit six ski sky sly sob sod
son sop sow soy spa spy sty sub sue sum sun sup
tab tad tag tan tap tar tat tax tea tee ten the thy tic tie tin tip toe tog tom ton too top tor tot
tow toy try tub tug tut tux two
ugh urn use
van vat vet vex via vie vim vow
wad wag wan war was wax way web wed wee wet who why wig win wit woe wok won woo wow wry
yak yam yap yaw yay yea yen yep yes yet yew yin yip yon you yum yup
zag zap zed zen zig zip zit zoo
