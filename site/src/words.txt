ACE ACHE ACT AD ADD ADZE AFT AGE AH AID AIL AIM AIR AISLE ALE ALL ALMS ALP AM AMP AN AND ANGST ANT
APE APP APSE APT ARC ARCH ARE ARK ARM ART AS ASH ASK ASP ASS AT ATE AUGHT AUK AUNT AWE AWL AX AXE
AYE

BAA BABE BACK BAD BADE BADGE BAG BAH BAIL BAIRN BAIT BAIZE BAKE BALD BALE BALK BALL BALM BAM BAN
BAND BANE BANG BANK BAR BARB BARD BARE BARF BARGE BARK BARN BASE BASH BASK BASS BASTE BAT BATCH BATE
BATH BATHE BAWL BAY BE BEACH BEAD BEAK BEAM BEAN BEAR BEARD BEAST BEAT BEAU BECK BED BEE BEECH BEEF
BEEN BEEP BEER BEET BEG BEIGE BELCH BELL BELT BENCH BEND BENT BERM BERTH BEST BET BIB BID BIDE BIER
BIFF BIG BIGHT BIKE BILE BILGE BILK BILL BIN BIND BING BINGE BIRCH BIRD BIRTH BISQUE BIT BITE BIZ
BLAB BLACK BLADE BLAG BLAH BLAME BLANCH BLAND BLANK BLARE BLAST BLAZE BLEACH BLEAK BLEAR BLEAT BLED
BLEED BLEEP BLENCH BLEND BLESS BLEW BLIGHT BLIMP BLIND BLING BLINK BLIP BLISS BLITHE BLITZ BLOAT
BLOB BLOC BLOCK BLOG BLOKE BLOND BLONDE BLOOD BLOOM BLOOP BLOT BLOTCH BLOUSE BLOW BLOWN BLUE BLUFF
BLUNT BLUR BLURB BLURT BLUSH BOAR BOARD BOAST BOAT BOB BOD BODE BODGE BOG BOIL BOING BOLD BOLE BOLL
BOLT BOMB BOND BONE BONG BONK BOO BOOB BOOK BOOM BOON BOOR BOOST BOOT BOOTH BOOZE BOP BORE BORN
BORNE BOSH BOSS BOT BOTCH BOTH BOUGH BOUGHT BOUNCE BOUND BOUT BOW BOWL BOX BOY BRA BRACE BRACT BRAD
BRAE BRAG BRAID BRAIN BRAISE BRAKE BRAN BRANCH BRAND BRASH BRASS BRAT BRAVE BRAWL BRAWN BRAY BREACH
BREAD BREADTH BREAK BREAM BREAST BREATH BREATHE BRED BREECH BREED BREEZE BREVE BREW BRIBE BRICK
BRIDE BRIDGE BRIEF BRIG BRIGHT BRIM BRINE BRING BRINK BRISK BRO BROACH BROAD BROGUE BROIL BROKE
BRONZE BROOCH BROOD BROOK BROOM BROTH BROUGHT BROW BROWN BROWSE BRUISE BRUNCH BRUNT BRUSH BRUSQUE
BRUTE BUCK BUD BUDGE BUFF BUG BUILD BUILT BULB BULGE BULK BULL BUM BUMP BUN BUNCH BUNG BUNK BUNT
BUOY BUR BURL BURN BURNT BURP BURR BURST BUS BUSH BUSK BUST BUT BUTCH BUTT BUTTE BUY BUZZ BY BYE
BYRE BYTE

CAB CACHE CAD CADGE CAGE CAIRN CAKE CALF CALL CALM CALVE CAM CAME CAMP CAN CANE CANT CAP CAPE CAR
CARB CARD CARE CARP CART CARVE CASE CASH CASK CAST CASTE CAT CATCH CAUGHT CAULK CAUSE CAVE CAW CAY
CEASE CEDE CELL CENT CHAD CHAFE CHAFF CHAIN CHAIR CHAISE CHALK CHAMP CHANCE CHANGE CHANT CHAP CHAR
CHARD CHARGE CHARM CHART CHASE CHASTE CHAT CHEAP CHEAT CHECK CHEEK CHEEP CHEER CHEESE CHEF CHEQUE
CHESS CHEST CHEW CHI CHIC CHICK CHIDE CHIEF CHILD CHILL CHIME CHIMP CHIN CHINK CHIP CHIRP CHIT CHIVE
CHOCK CHOICE CHOIR CHOKE CHOMP CHOOSE CHOP CHORD CHORE CHOSE CHOW CHROME CHUB CHUCK CHUFF CHUG CHUM
CHUMP CHUNK CHURCH CHURL CHURN CHUTE CINCH CITE CLACK CLAD CLADE CLAIM CLAM CLAMP CLAN CLANG CLANK
CLAP CLASH CLASP CLASS CLAUSE CLAW CLAY CLEAN CLEANSE CLEAR CLEAT CLEAVE CLEF CLEFT CLENCH CLERK
CLICK CLIFF CLIMB CLIME CLINCH CLING CLINK CLIP CLIQUE CLOAK CLOCK CLOD CLOG CLOMP CLONE CLONK CLOP
CLOSE CLOT CLOTH CLOTHE CLOUD CLOUT CLOVE CLOWN CLOY CLUB CLUCK CLUE CLUMP CLUNG CLUNK CLUTCH COACH
COAL COARSE COAST COAT COAX COB COCK COD CODE COG COIF COIL COIN COKE COLD COLT COMB COME COMP CON
CONCH CONE CONK COO COOK COOL COOP COOT COP COPE COPSE CORD CORE CORK CORM CORN CORPS CORPSE COSH
COST COT COTE COUCH COUGH COULD COUNT COUP COUPE COURSE COURT COVE COW COWL COX COY CRAB CRACK CRAFT
CRAG CRAM CRAMP CRANE CRANK CRAP CRASH CRASS CRATE CRAVE CRAW CRAWL CRAZE CREAK CREAM CREASE CREED
CREEK CREEL CREEP CREPE CREPT CRESS CREST CREW CRIB CRICK CRIME CRIMP CRINGE CRISP CROAK CROC CROCK
CROFT CRONE CROOK CROON CROP CROSS CROTCH CROUCH CROUP CROW CROWD CROWN CRUD CRUDE CRUISE CRUMB
CRUNCH CRUSH CRUST CRUTCH CRUX CRY CRYPT CUB CUBE CUD CUE CUFF CULL CULT CUP CUR CURB CURD CURE CURL
CURSE CURT CURVE CUSP CUSS CUT CUTE CYST CZAR

DAB DACE DAD DAFT DALE DAM DAME DAMN DAMP DANCE DANG DANK DARE DARK DARN DART DASH DATE DAUB DAUNT
DAWN DAY DAZE DEAD DEAF DEAL DEALT DEAN DEAR DEARTH DEATH DEBT DECK DEED DEEM DEEP DEER DEFT DEIGN
DELL DELVE DEN DENSE DENT DEPTH DESK DEUCE DEW DHOW DICE DID DIE DIG DIKE DILL DIM DIME DIN DINE
DING DINK DINT DIP DIRE DIRGE DIRK DIRT DISC DISH DISK DISS DITCH DIVE DO DOC DOCK DODGE DOE DOES
DOFF DOG DOLE DOLL DOLT DOME DON DONE DONG DOOM DOOR DOPE DORK DORM DOSE DOSH DOT DOTE DOTH DOUBT
DOUGH DOUR DOUSE DOVE DOWN DOWSE DOZE DRAB DRAFT DRAG DRAIN DRAKE DRAM DRANK DRAPE DRAT DRAUGHT DRAW
DRAWL DRAWN DRAY DREAD DREAM DREAMT DREAR DREDGE DREG DRENCH DRESS DREW DRIFT DRILL DRINK DRIP DRIVE
DROLL DRONE DROOL DROOP DROP DROSS DROUGHT DROVE DROWN DROWSE DRUB DRUDGE DRUG DRUM DRUNK DRUPE DRY
DUB DUCK DUCT DUD DUDE DUE DUFF DUG DUH DUKE DULL DUMB DUMP DUN DUNCE DUNE DUNG DUNK DUPE DUSK DUST
DWARF DWELL DWELT DYE

EACH EAR EARL EARN EARTH EASE EAST EAT EAVE EBB EDGE EEK EEL EGG EH EIGHT EIGHTH EKE ELF ELK ELM
ELSE END ERE ERR ETCH EVE EWE EX EYE

FAB FACE FACT FAD FADE FAFF FAIL FAIN FAINT FAIR FAITH FAKE FALL FALSE FAME FAN FANG FAR FARCE FARE
FARM FART FAST FAT FATE FAULT FAUN FAUX FAVE FAWN FAX FAY FAZE FEAR FEAST FEAT FED FEE FEED FEEL
FEET FEIGN FEINT FELL FELT FEN FENCE FEND FERN FEST FETCH FETE FEUD FEW FEY FEZ FIB FIE FIEF FIELD
FIEND FIERCE FIFE FIFTH FIG FIGHT FILCH FILE FILL FILM FILTH FIN FINCH FIND FINE FINK FIR FIRE FIRM
FIRST FIRTH FISH FIST FIT FIVE FIX FIZZ FJORD FLAB FLACK FLAG FLAIL FLAIR FLAK FLAKE FLAME FLAN
FLANGE FLANK FLAP FLARE FLASH FLASK FLAT FLAUNT FLAW FLAX FLAY FLEA FLECK FLED FLEDGE FLEE FLEECE
FLEET FLESH FLEW FLEX FLICK FLIGHT FLINCH FLING FLINT FLIP FLIRT FLIT FLOAT FLOCK FLOE FLOG FLOOD
FLOOR FLOP FLOSS FLOUNCE FLOUR FLOUT FLOW FLOWN FLU FLUB FLUE FLUFF FLUKE FLUME FLUNG FLUNK FLUSH
FLUTE FLUX FLY FOAL FOAM FOB FOE FOG FOIL FOIST FOLD FOLK FOND FONT FOOD FOOL FOOT FOP FOR FORCE
FORD FORE FORGE FORK FORM FORT FORTE FORTH FOUGHT FOUL FOUND FOUNT FOUR FOURTH FOWL FOX FRACK FRAIL
FRAME FRANC FRANK FRAT FRAUD FRAUGHT FRAY FREAK FREE FREEZE FREIGHT FRESH FRET FRIDGE FRIEND FRIEZE
FRIGHT FRILL FRINGE FRISK FRIZZ FRO FROCK FROG FROM FROND FRONT FROST FROTH FROWN FROZE FRUIT FRUMP
FRY FUDGE FUG FUGUE FULL FUME FUN FUND FUNK FUR FURL FUSE FUSS FUZZ

GAB GAD GAFF GAFFE GAG GAGE GAIN GAIT GAL GALE GALL GAME GANG GAP GAPE GAR GARB GAS GASH GASP GATE
GAUGE GAUNT GAUZE GAVE GAWK GAWP GAY GAZE GEAR GEE GEEK GEESE GEL GELD GEM GENE GENT GERM GET GHEE
GHOST GHOUL GIBE GIFT GIG GILD GILL GILT GIN GIRD GIRL GIRTH GIST GIVE GLAD GLADE GLAM GLANCE GLAND
GLARE GLASS GLAZE GLEAM GLEAN GLEE GLEN GLIB GLIDE GLIMPSE GLINT GLITCH GLITZ GLOAT GLOB GLOBE GLOOM
GLOOP GLOP GLOSS GLOVE GLOW GLUE GLUG GLUM GLUT GLYPH GNARL GNASH GNAT GNAW GNOME GNU GO GOAD GOAL
GOAT GOB GOD GOLD GOLF GONE GONG GOO GOOD GOOF GOON GOOP GOOSE GORE GORGE GORSE GOSH GOT GOTH GOUGE
GOURD GOUT GOWN GRAB GRACE GRAD GRADE GRAFT GRAIL GRAIN GRAM GRAN GRAND GRANGE GRANT GRAPE GRAPH
GRASP GRASS GRATE GRAVE GRAY GRAZE GREASE GREAT GREBE GREED GREEN GREET GREW GREY GRID GRIEF GRIEVE
GRIFT GRILL GRILLE GRIM GRIME GRIN GRIND GRIP GRIPE GRIST GRIT GROAN GROAT GROG GROIN GROOM GROOVE
GROPE GROSS GROUCH GROUND GROUP GROUSE GROUT GROVE GROW GROWL GROWN GROWTH GRUB GRUDGE GRUFF GRUMP
GRUNGE GRUNT GUARD GUESS GUEST GUFF GUIDE GUILD GUILE GUILT GUISE GULCH GULF GULL GULP GUM GUN GUNGE
GUNK GUSH GUST GUT GUY GYM GYRE

HA HACK HAD HAFT HAG HAIL HAIR HAKE HALE HALF HALL HALT HALVE HAM HAND HANG HANK HARD HARE HARK HARM
HARP HARSH HART HAS HASH HASP HASTE HAT HATCH HATE HATH HAUL HAUNCH HAUNT HAVE HAW HAWK HAY HAZE HE
HEAD HEAL HEALTH HEAP HEAR HEARD HEARSE HEART HEARTH HEAT HEATH HEAVE HECK HEDGE HEED HEEL HEFT
HEIGHT HEIR HEIST HELD HELL HELM HELP HEM HEMP HEN HENCE HENGE HER HERB HERD HERE HERTZ HEW HEWN HEX
HEY HI HICK HID HIDE HIE HIGH HIKE HILL HILT HIM HIND HINGE HINT HIP HIRE HIS HISS HIT HITCH HIVE HO
HOAR HOARD HOARSE HOAX HOB HOCK HOD HOE HOG HOIST HOLD HOLE HOME HONE HONK HOOCH HOOD HOOF HOOK HOOP
HOOT HOP HOPE HORDE HORN HORSE HOSE HOST HOT HOUND HOUR HOUSE HOVE HOW HOWL HUB HUE HUFF HUG HUGE
HUH HULK HULL HUM HUMP HUNCH HUNG HUNK HUNT HURL HURT HUSH HUSK HUT HUTCH HYMN HYPE

ICE ID IF ILK ILL IMP IN INCH INK INN IRE IRK IS ISLE IT ITCH

JAB JACK JADE JAG JAIL JAM JAMB JAPE JAR JAUNT JAW JAY JAZZ JEAN JEEP JEER JELL JERK JEST JET JIB
JIBE JIG JILT JINK JINX JIVE JOB JOCK JOG JOIN JOINT JOIST JOKE JOLT JOSH JOT JOULE JOUST JOWL JOY
JUDGE JUG JUICE JUMP JUNK JUST JUT JUTE

KALE KART KEEL KEEN KEEP KEG KELP KEMPT KEN KEPT KERB KETCH KEY KICK KID KILL KILN KILT KIN KIND
KING KINK KIP KISS KIT KITE KITH KITSCH KLUTZ KNACK KNAVE KNEAD KNEE KNEEL KNELL KNELT KNEW KNIFE
KNIGHT KNIT KNOB KNOCK KNOLL KNOT KNOW KNOWN KOI KOOK KRILL

LA LAB LACE LACK LAD LADE LAG LAID LAIN LAIR LAIRD LAKE LAM LAMB LAME LAMP LANCE LAND LANE LANK LAP
LAPSE LARCH LARD LARGE LARK LASH LASS LAST LATCH LATE LATH LATHE LAUD LAUGH LAUNCH LAVE LAW LAWN LAX
LAY LAZE LEA LEACH LEAD LEAF LEAGUE LEAK LEAN LEANT LEAP LEAPT LEARN LEARNT LEASE LEASH LEAST LEAVE
LED LEDGE LEE LEECH LEEK LEER LEFT LEG LEND LENGTH LENS LENT LESS LEST LET LEWD LICE LICK LID LIE
LIEGE LIEN LIEU LIFE LIFT LIGHT LIKE LILT LIMB LIME LIMP LINE LING LINK LINT LIP LISP LIST LIT LITE
LITHE LIVE LO LOACH LOAD LOAF LOAM LOAN LOATH LOATHE LOB LOBE LOCH LOCK LODE LODGE LOFT LOG LOIN
LOLL LONE LONG LOO LOOK LOOM LOON LOOP LOOSE LOOT LOP LOPE LORD LORE LOSE LOSS LOST LOT LOUD LOUNGE
LOUSE LOUT LOVE LOW LOX LUBE LUCK LUG LUGE LULL LUMP LUNCH LUNG LUNGE LURCH LURE LURK LUSH LUST LUTE
LUX LYE LYMPH LYNCH LYNX LYRE

MA MAC MACE MAD MADE MAG MAGE MAID MAIL MAIM MAIN MAIZE MAKE MALE MALL MALT MAN MANE MANGE MANSE MAP
MAR MARCH MARE MARK MARL MARSH MART MASH MASK MASQUE MASS MAST MAT MATCH MATE MATH MATTE MAUL MAUVE
MAW MAX MAY MAZE ME MEAD MEAL MEAN MEANT MEAT MEEK MEET MEH MELD MELT MEME MEN MEND MERE MERGE MESH
MESS MET METE MEW MEWL MIC MICE MID MIDGE MIDST MIEN MIFF MIGHT MIKE MILD MILE MILK MILL MIME MINCE
MIND MINE MINK MINT MINX MIRE MIRTH MISS MIST MITE MITT MIX MOAN MOAT MOB MOCK MOD MODE MOIST MOLD
MOLE MOLL MOLT MOM MONK MONTH MOO MOOCH MOOD MOON MOOR MOOSE MOOT MOP MOPE MORE MORGUE MORN MORPH
MOSH MOSQUE MOSS MOST MOTE MOTH MOUE MOULD MOULT MOUND MOUNT MOURN MOUSE MOUSSE MOUTH MOVE MOW MOWN
MUCH MUCK MUD MUFF MUG MULCH MULE MULL MUM MUNCH MURK MUSE MUSH MUSK MUSS MUST MUTE MUTT MY MYRRH
MYTH

NAB NAFF NAG NAH NAIL NAME NAP NAPE NAUGHT NAVE NAY NEAP NEAR NEAT NECK NEED NEIGH NERD NERVE NEST
NET NEW NEWS NEWT NEXT NIB NICE NICHE NICK NIECE NIGH NIGHT NIL NINE NINTH NIP NIT NIX NO NOD NODE
NOISE NONCE NONE NOOK NOON NOOSE NOPE NOR NORM NORTH NOSE NOSH NOT NOTCH NOTE NOUGHT NOUN NOW NUB
NUDE NUDGE NUKE NULL NUMB NUN NURSE NUT NYMPH

OAF OAK OAR OAT OATH ODD ODE OF OFF OFT OH OIL OINK OLD ON ONCE ONE OOH OOMPH OOPS OOZE OP OPT OR
ORB ORC ORE OUCH OUGHT OUNCE OUR OUST OUT OW OWE OWL OWN OX

PA PACE PACK PACT PAD PAGE PAID PAIL PAIN PAINT PAIR PAL PALE PALL PALM PAN PANE PANG PANT PAP PAR
PARCH PARE PARK PARSE PART PASS PAST PASTE PAT PATCH PATE PATH PAUNCH PAUSE PAVE PAW PAWN PAY PEA
PEACE PEACH PEAK PEAL PEAR PEARL PEAT PECK PEE PEEK PEEL PEEP PEER PEEVE PEG PELT PEN PENCE PEND
PENT PEP PER PERCH PERK PERM PERT PEST PET PEW PHASE PHEW PHLEGM PHONE PHRASE PI PIC PICK PIE PIECE
PIER PIERCE PIG PIKE PILE PILL PIMP PIN PINCH PINE PING PINK PINT PIP PIPE PIQUE PIT PITCH PITH
PLACE PLAGUE PLAICE PLAID PLAIN PLAINT PLAIT PLAN PLANE PLANK PLANT PLAQUE PLATE PLAY PLEA PLEAD
PLEASE PLEAT PLEB PLED PLEDGE PLIGHT PLINK PLINTH PLOD PLONK PLOP PLOT PLOUGH PLOW PLOY PLUCK PLUG
PLUM PLUMB PLUME PLUMP PLUNGE PLUNK PLUS PLUSH PLY POACH POCK POD POINT POISE POKE POLE POLL POMP
POND PONG POO POOCH POOF POOL POOP POOR POP POPE PORCH PORE PORK PORT POSE POSH POST POT POUCH
POUNCE POUND POUR POUT POW POX PRAISE PRAM PRANCE PRANG PRANK PRATE PRAWN PRAY PREACH PREEN PREP
PRESS PREY PRICE PRICK PRIDE PRIEST PRIG PRIM PRIME PRIMP PRINCE PRINT PRISE PRIZE PRO PROBE PROD
PROF PROM PROMPT PRONE PRONG PROOF PROP PROSE PROUD PROVE PROW PROWL PRUDE PRUNE PRY PSALM PSYCH PUB
PUCE PUCK PUFF PUG PUKE PULL PULP PULSE PUMP PUN PUNCH PUNK PUNT PUP PURE PURGE PURL PURR PURSE PUS
PUSH PUSS PUT PUTT PYRE

QUACK QUAD QUAFF QUAIL QUAINT QUAKE QUALM QUARK QUART QUARTZ QUASH QUAY QUEEN QUEER QUELL QUENCH
QUEST QUEUE QUICHE QUICK QUID QUIFF QUILL QUILT QUINCE QUIP QUIRE QUIRK QUIT QUITE QUIZ QUOIT QUOTE
QUOTH

RACE RACK RAD RAFT RAG RAGE RAID RAIL RAIN RAISE RAKE RAM RAMP RAN RANCH RAND RANG RANGE RANK RANT
RAP RAPT RARE RASH RASP RAT RATE RAVE RAW RAY RAZE REACH READ REAL REALM REAM REAP REAR RED REED
REEF REEK REEL REEVE REF REIGN REIN REND RENT REP REST RETCH REV RHYME RIB RICE RICH RICK RID RIDE
RIDGE RIFE RIFF RIFT RIG RIGHT RILE RILL RIM RIME RIND RING RINK RINSE RIP RIPE RISE RISK RITE RIVE
ROACH ROAD ROAM ROAN ROAR ROAST ROB ROBE ROC ROCK ROD RODE ROE ROGUE ROIL ROLE ROLL ROMP ROOD ROOF
ROOK ROOM ROOST ROOT ROPE ROSE ROT ROTE ROUGE ROUGH ROUND ROUSE ROUST ROUT ROUTE ROUX ROVE ROW RUB
RUBE RUCK RUDE RUE RUFF RUG RULE RUM RUMP RUN RUNE RUNG RUNT RUSE RUSH RUSK RUST RUT RYE

SAC SACK SAD SAFE SAG SAGE SAID SAIL SAINT SAKE SALE SALT SALVE SAME SAND SANE SANG SANK SAP SARGE
SASH SASS SAT SATE SAUCE SAVE SAW SAWN SAX SAY SCAB SCALD SCALE SCALP SCAM SCAMP SCAN SCANT SCAR
SCARCE SCARE SCARF SCARP SCAT SCATHE SCENE SCENT SCHEME SCHLEP SCHMALTZ SCHMOOZE SCHOOL SCOFF SCOLD
SCONCE SCONE SCOOP SCOOT SCOPE SCORCH SCORE SCORN SCOTCH SCOUR SCOURGE SCOUT SCOW SCOWL SCRAM SCRAP
SCRAPE SCRATCH SCRAWL SCREAM SCREE SCREECH SCREED SCREEN SCREW SCRIBE SCRIMP SCRIP SCRIPT SCROLL
SCROOGE SCROUNGE SCRUB SCRUFF SCRUM SCRUNCH SCUD SCUFF SCULL SCULPT SCUM SCURF SCYTHE SEA SEAL SEAM
SEAR SEARCH SEAT SEC SECT SEDGE SEE SEED SEEK SEEM SEEN SEEP SEER SEETHE SEINE SEIZE SELF SELL SEND
SENSE SENT SERE SERF SERGE SERVE SET SEW SEWN SEX SHACK SHAD SHADE SHAFT SHAG SHAH SHAKE SHALE SHALL
SHALT SHAM SHAME SHANK SHAPE SHARD SHARE SHARK SHARP SHAVE SHAWL SHE SHEAF SHEAR SHEATH SHEATHE SHED
SHEEN SHEEP SHEER SHEET SHEIK SHELF SHELL SHELVE SHIELD SHIFT SHILL SHIM SHIN SHINE SHIP SHIRE SHIRK
SHIRT SHOAL SHOCK SHOD SHOE SHONE SHOO SHOOK SHOOT SHOP SHORE SHORN SHORT SHOT SHOULD SHOUT SHOVE
SHOW SHOWN SHRANK SHRED SHREW SHREWD SHRIEK SHRIFT SHRIKE SHRILL SHRIMP SHRINE SHRINK SHROUD SHRUB
SHRUG SHRUNK SHTICK SHUCK SHUN SHUNT SHUSH SHUT SHY SIC SICK SIDE SIEGE SIEVE SIFT SIGH SIGHT SIGN
SILK SILL SILT SIM SIN SINCE SINE SING SINGE SINK SIP SIR SIRE SIS SIT SITE SIX SIXTH SIZE SKATE
SKEET SKEIN SKETCH SKEW SKI SKID SKIFF SKILL SKIM SKIMP SKIN SKINK SKINT SKIP SKIRT SKIT SKIVE SKULK
SKULL SKUNK SKY SLAB SLACK SLAG SLAIN SLAKE SLAM SLANG SLANT SLAP SLASH SLAT SLATE SLAVE SLAW SLAY
SLEAZE SLED SLEDGE SLEEK SLEEP SLEET SLEEVE SLEIGH SLEIGHT SLEPT SLEUTH SLEW SLICE SLICK SLID SLIDE
SLIGHT SLIM SLIME SLING SLINK SLIP SLIT SLOB SLOE SLOG SLOOP SLOP SLOPE SLOSH SLOT SLOTH SLOUCH
SLOUGH SLOW SLUDGE SLUG SLUICE SLUM SLUMP SLUNG SLUNK SLUR SLURP SLUSH SLY SMACK SMALL SMARM SMART
SMASH SMEAR SMELL SMELT SMIDGE SMILE SMIRK SMITE SMITH SMOCK SMOG SMOKE SMOOCH SMOOTH SMOTE SMUDGE
SMUG SMUSH SMUT SNACK SNAG SNAIL SNAKE SNAP SNARE SNARF SNARK SNARL SNATCH SNEAK SNEER SNEEZE SNICK
SNIDE SNIFF SNIP SNIPE SNIT SNITCH SNOB SNOG SNOOD SNOOP SNOOT SNOOZE SNORE SNORT SNOT SNOUT SNOW
SNUB SNUCK SNUFF SNUG SO SOAK SOAP SOAR SOB SOCK SOD SOFT SOIL SOLD SOLE SOLVE SOME SON SONG SOON
SOOT SOOTH SOOTHE SOP SORE SORT SOT SOUGHT SOUL SOUND SOUP SOUR SOURCE SOUSE SOUTH SOW SOWN SOY SPA
SPACE SPADE SPAM SPAN SPANK SPAR SPARE SPARK SPARSE SPAT SPATE SPAWN SPAY SPEAK SPEAR SPEC SPECK
SPED SPEECH SPEED SPELL SPELT SPEND SPENT SPERM SPEW SPHERE SPHINX SPICE SPIEL SPIKE SPILL SPILT
SPIN SPINE SPIRE SPIT SPITE SPLASH SPLAT SPLAY SPLEEN SPLICE SPLINE SPLINT SPLIT SPLODGE SPLOTCH
SPLURGE SPOIL SPOILT SPOKE SPONGE SPOOF SPOOK SPOOL SPOON SPOOR SPORE SPORK SPORT SPOT SPOUSE SPOUT
SPRAIN SPRANG SPRAT SPRAWL SPRAY SPREAD SPREE SPRIG SPRING SPRINT SPRITE SPRITZ SPROUT SPRUCE SPRUNG
SPRY SPUD SPUME SPUN SPUNK SPUR SPURGE SPURN SPURT SPY SQUAB SQUAD SQUALL SQUARE SQUASH SQUAT SQUAWK
SQUEAK SQUEAL SQUEEZE SQUELCH SQUIB SQUID SQUINT SQUIRE SQUIRM SQUIRT SQUISH STAB STACK STAFF STAG
STAGE STAID STAIN STAIR STAKE STALE STALK STALL STAMP STANCE STANCH STAND STANK STAPH STAR STARCH
STARE STARK START STARVE STASH STAT STATE STAUNCH STAVE STAY STEAD STEAK STEAL STEALTH STEAM STEED
STEEL STEEP STEER STEIN STEM STENCH STENT STEP STEPPE STERN STEW STICK STIFF STILE STILL STILT STING
STINK STINT STIR STITCH STOAT STOCK STODGE STOKE STOLE STOMP STONE STOOD STOOGE STOOL STOOP STOP
STORE STORK STORM STOUT STOVE STOW STRAFE STRAIGHT STRAIN STRAIT STRAND STRANGE STRAP STRAW STRAY
STREAK STREAM STREET STRENGTH STREP STRESS STRETCH STREW STREWN STRICT STRIDE STRIFE STRIKE STRING
STRIP STRIPE STRIVE STROBE STRODE STROKE STROLL STRONG STROP STROVE STRUCK STRUM STRUNG STRUT STUB
STUCK STUD STUFF STUMP STUN STUNG STUNK STUNT STY STYLE SUAVE SUB SUCH SUCK SUDS SUE SUEDE SUIT
SUITE SULK SUM SUMP SUN SUNG SUNK SUP SURE SURF SURGE SUSS SVELTE SWAB SWAG SWAIN SWALE SWAM SWAMP
SWAN SWANK SWAP SWARD SWARM SWASH SWAT SWATCH SWATH SWATHE SWAY SWEAR SWEAT SWEDE SWEEP SWEET SWELL
SWEPT SWERVE SWIFT SWIG SWILL SWIM SWINE SWING SWIPE SWIRL SWISH SWITCH SWOON SWOOP SWOOSH SWORD
SWORE SWORN SWOT SWUM SWUNG SYLPH SYNC SYNTH

TAB TACK TACT TAD TAG TAIL TAINT TAKE TALC TALE TALK TALL TAM TAME TAMP TAN TANG TANK TAP TAPE TAR
TARE TARN TARP TART TASK TASTE TAT TAUGHT TAUNT TAUT TAX TEA TEACH TEAK TEAL TEAM TEAR TEASE TEAT
TECH TEE TEEM TEEN TEETH TEETHE TELL TEMP TEMPT TEN TENCH TEND TENSE TENT TENTH TERM TERN TERSE TEST
TEXT THAN THANE THANK THAT THATCH THAW THE THEE THEFT THEIR THEM THEME THEN THENCE THERE THESE THEY
THICK THIEF THIEVE THIGH THIN THINE THING THINK THIRD THIRST THIS THONG THORN THOSE THOU THOUGH
THOUGHT THRALL THRASH THREAD THREAT THREE THRESH THREW THRICE THRIFT THRILL THRIVE THROAT THROB
THROE THRONE THRONG THROUGH THROW THROWN THRUM THRUSH THRUST THUD THUG THUMB THUMP THUNK THUS THWACK
THWART THY THYME TIC TICK TIDE TIE TIER TIFF TIGHT TILE TILL TILT TIME TIN TINE TING TINGE TINT TIP
TIRE TIT TITHE TO TOAD TOAST TOE TOFF TOG TOIL TOLD TOLL TOM TOMB TOME TON TONE TONG TONGUE TOO TOOK
TOOL TOON TOOT TOOTH TOP TOR TORCH TORE TORN TORQUE TORT TORTE TOSS TOT TOTE TOUCH TOUGH TOUR TOUT
TOW TOWN TOY TRACE TRACK TRACT TRADE TRAIL TRAIN TRAIT TRAM TRAMP TRANCE TRAP TRASH TRAWL TRAY TREAD
TREAT TREE TREK TRENCH TREND TRESS TRIBE TRICE TRICK TRIG TRIKE TRILL TRIM TRIP TRIPE TRITE TROD
TROLL TROOP TROPE TROT TROTH TROUGH TROUNCE TROUPE TROUT TROVE TROY TRUCE TRUCK TRUDGE TRUE TRUMP
TRUNK TRUSS TRUST TRUTH TRY TRYST TSAR TUB TUBE TUCK TUFT TUG TULLE TUN TUNE TURF TURN TUSH TUSK TUT
TUX TWAIN TWANG TWEAK TWEE TWEED TWEEN TWEET TWEEZE TWELFTH TWELVE TWERP TWICE TWIG TWILL TWIN TWINE
TWINGE TWIRL TWIST TWIT TWITCH TWIXT TWO TYKE TYPE TYRE

UGH UM UP URGE URN US USE

VAC VAGUE VAIN VALE VALVE VAMP VAN VANE VAPE VASE VAST VAT VAULT VAUNT VEAL VEER VEG VEIL VEIN VEND
VENT VERB VERGE VERSE VERVE VEST VET VETCH VEX VIBE VICE VIE VIEW VILE VIM VINE VISE VLOG VOGUE
VOICE VOID VOLE VOLT VOTE VOUCH VOW VROOM

WAD WADE WAFT WAG WAGE WAIF WAIL WAIN WAIST WAIT WAIVE WAKE WALK WALL WALTZ WAN WAND WANE WANT WAR
WARD WARE WARM WARMTH WARN WARP WART WAS WASH WASP WASTE WATCH WATT WAVE WAX WAY WE WEAK WEAL WEALTH
WEAN WEAR WEAVE WEB WED WEDGE WEE WEED WEEK WEEP WEFT WEIGH WEIGHT WEIR WEIRD WELD WELL WELT WENCH
WEND WENT WEPT WERE WEST WET WHACK WHALE WHAM WHARF WHAT WHEAT WHEE WHEEL WHEEZE WHELK WHELP WHEN
WHENCE WHERE WHET WHEW WHEY WHICH WHIFF WHILE WHILST WHIM WHINE WHINGE WHIP WHIR WHIRL WHIRR WHISK
WHIST WHIT WHITE WHIZ WHIZZ WHO WHOA WHOLE WHOM WHOOP WHOOSH WHORL WHOSE WHY WICK WIDE WIDTH WIELD
WIFE WIG WILD WILE WILL WILT WIMP WIN WINCE WINCH WIND WINE WING WINK WIPE WIRE WISE WISH WISP WIT
WITCH WITH WOAD WOE WOK WOKE WOLF WOMB WON WONK WONT WOO WOOD WOOF WOOL WORD WORE WORK WORLD WORM
WORN WORSE WORST WORT WORTH WOULD WOUND WOVE WOW WRACK WRAITH WRAP WRATH WREAK WREATH WREATHE WRECK
WREN WRENCH WREST WRETCH WRIGHT WRING WRIST WRIT WRITE WRITHE WRONG WROTE WROUGHT WRUNG WRY WUSS

YACHT YACK YAK YAM YANG YANK YAP YARD YARN YAW YAWL YAWN YAY YE YEA YEAH YEAR YEARN YEAST YELL YELP
YEN YEP YES YET YEW YIELD YIN YIP YO YOB YOKE YOLK YON YORE YOU YOUNG YOUR YOUTH YOWL YUCK YULE YUM
YUP YURT

ZAG ZAP ZEAL ZED ZEN ZEST ZIG ZILCH ZINC ZING ZIP ZIT ZONE ZONK ZOO ZOOM
