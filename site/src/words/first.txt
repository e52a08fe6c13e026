ACE ACT ADD ADO ADS AGE AGO AHA AID AIL AIM AIR ALE ALL ALP AMP AND ANT APE APP APT ARC ARE ARM ART
ASH ASP ATE BAA BAD BAG BAH BAN BAP BAR BAT BED BEE BEG BET BIB BID BIG BIN BIT BOA BOB BOD BOG BOO
BOP BOT BRA BRO BRR CAB CAD CAM CAN CAP CAR CAT COB COD COG CON COO COP COS COT DAB DAD DAM DEN DID
DIE DIG DIM DIN DIP DOC DOE DOG DON DOT EAR EAT EEL EGG EGO ELM EMO END EON ERA ERE ERR GAB GAD GAG
GAL GAP GAS GEE GEL GEM GET GIG GIN GOB GOD GOO GOT GRR HAD HAG HAH HAM HAS HAT HEM HEN HER HID HIM
HIP HIS HIT HMM HOB HOD HOE HOG HOP HOT ICE ILL IMP INN ION IRE ITS LAB LAD LAG LAP LEA LED LEG LEI
LET LID LIE LIP LIT LOB LOG LOP LOT MAC MAD MAG MAM MAN MAP MAR MAT MED MEH MEN MET MIC MID MOB MOD
MOM MOO MOP NAB NAG NAH NAN NAP NET NIB NIL NIP NIT NOD NOR NOT OAR OAT ODD ODE OHM OHO OIL OLD OLE
ONE OOH OPT ORB ORC ORE PAD PAL PAN PAR PAT PEA PEC PEE PEG PEN PEP PER PET PIC PIE PIG PIN PIP PIT
POD POO POP POT PRO RAG RAM RAN RAP RAT REC RED REP RIB RID RIG RIM RIP ROB ROD ROE ROT SAC SAD SAG
SAP SAT SEA SEC SEE SET SHE SHH SIN SIP SIR SIS SIT SOB SOD SON SOP SOT SPA TAB TAD TAG TAM TAN TAP
TAR TAT TEA TEE TEN THE TIC TIE TIN TIP TIS TOE TOG TOM TON TOO TOP TOR TOT

ABLE ACES ACHE ACID ACRE ACTS ADDS AGED AGES AHEM AIDE AIDS AILS AIMS AIRS ALAS ALES ALGA ALMS ALOE
ALPS ALSO ALTO AMEN AMID AMPS ANON ANTE ANTI ANTS APED APES APPS ARCH ARCS AREA ARIA ARID ARMS ARTS
ASPS ATOM ATOP BABE BADE BAGS BAIL BAIT BALD BALE BALL BALM BAND BANE BANG BANS BAPS BARB BARD BARE
BARN BARS BASE BASH BASS BATH BATS BEAD BEAM BEAN BEAR BEAT BEDS BEEN BEEP BEER BEES BEET BEGS BELL
BELT BEND BENT BERG BEST BETA BETS BIAS BIBS BIDE BIDS BILE BILL BIND BINS BIRD BITE BITS BLAB BLED
BLIP BLOB BLOC BLOG BLOT BOAR BOAS BOAT BOBS BODE BODS BOGS BOHO BOIL BOLD BOLE BOLT BOMB BOND BONE
BONG BOOM BOON BOOR BOOS BOOT BOPS BORE BORN BOSS BOTH BOTS BRAD BRAG BRAN BRAS BRAT BRED BRIE BRIG
BRIM BROS CABS CADS CAGE CALL CALM CAME CAMP CAMS CANE CANS CAPE CAPS CARB CARD CARE CARP CARS CART
CASE CASH CAST CATS CEDE CELL CENT CHAI CHAP CHAR CHAT CHIC CHIN CHIP CHIT CHOP CITE CLAD CLAM CLAN
CLAP CLIP CLOD CLOG CLOT COAL COAT COBS CODA CODE CODS COGS COIL COIN COLA COLD COLT COMA COMB COME
CONE CONS COOL COOP COOS COOT COPE COPS CORD CORE CORN COST COTS CRAB CRAG CRAM CRIB CROC CROP DABS
DACE DADS DAIS DALE DAME DAMP DAMS DARE DARN DART DASH DATA DATE DEAD DEAL DEAN DEAR DEBT DEED DEEM
DEEP DEER DELI DELL DELT DEMO DENS DENT DIAL DIBS DICE DIED DIES DIET DIGS DILL DIME DIMS DINE DING
DINO DINS DINT DIPS DIRE DIRT DISC DISH DOCS DODO DOER DOES DOGS DOLE DOLL DOLT DOME DONE DONG DONS
DOOM DOOR DOPE DORM DOSE DOTE DOTS DRAB DRAG DRAM DRAT DRIP DROP EACH EARL EARN EARS EASE EAST EATS
ECHO EDGE EDIT EELS EGAD EGGS EGOS ELAN ELLS ELMS ELSE EMIR EMIT ENDS EONS EPIC ERAS ERRS ERST ETCH
GABS GAGA GAGS GAIN GAIT GALA GALE GALL GALS GAME GANG GAOL GAPE GAPS GARB GASH GASP GATE GEAR GELD
GELS GEMS GENE GENT GERM GETS GIGS GILD GILL GILT GINS GIRD GIRL GIST GLAD GLEE GLEN GLIB GLOB GNAT
GOAD GOAL GOAT GOBS GODS GOES GOLD GONE GONG GOOD GOON GOOP GORE GOSH GRAB GRAD GRAM GRAN GRID GRIM
GRIN GRIP GRIT HAGS HAHA HAIL HAIR HALE HALL HALO HALT HAMS HAND HANG HARD HARE HARM HARP HASH HAST
HATE HATH HATS HEAD HEAL HEAP HEAR HEAT HEED HEEL HEIR HELD HELL HELM HELP HEMP HEMS HENS HERB HERD
HERE HERS HIDE HIGH HILL HILT HIND HINT HIPS HIRE HISS HITS HOAR HOBO HOBS HODS HOED HOES HOGS HOLD
HOLE HOME HONE HOOD HOOP HOOT HOPE HOPS HORN HOSE HOST IAMB ICED ICES ICON IDEA IDES IDLE IDOL IMPS
INCH INNS INTO IONS IRIS IRON ISLE ITCH ITEM LABS LACE LADS LAGS LAID LAIN LAIR LAMA LAMB LAME LAMP
LAND LANE LAPS LARD LASH LASS LAST LATE LATH LEAD LEAN LEAP LEAS LEER LEES LEGS LEIS LEND LENS LENT
LESS LEST LETS LIAR LICE LIDS LIED LIES LILT LIMB LIME LIMN LIMO LIMP LINE LINT LION LIPS LISP LIST
LOAD LOAM LOAN LOBE LOBS LOCH LOCO LOGO LOGS LOIN LOLL LONE LONG LOOM LOON LOOP LOOT LOPE LOPS LORD
LORE LOSE LOSS LOST LOTS MACE MACH MACS MADE MAGE MAGI MAGS MAID MAIL MAIM MAIN MALE MALL MALT MAMA
MANE MANS MAPS MARE MARS MASH MASS MAST MATE MATH MATS MATT MEAD MEAL MEAN MEAT MEDS MEET MEGA MELD
MELT MEME MEMO MEND MERE MESA MESH MESS META MICE MICS MIEN MILD MILE MILL MIME MIND MINE MINI MINT
MIRE MISS MIST MITE MITT MOAN MOAT MOBS MODE MODS MOLD MOLE MOLL MOLT MOMS MONO MOOD MOON MOOR MOOS
MOOT MOPE MOPS MORE MORN MOSS MOST MOTE MOTH NAAN NABS NADA NAGS NAIL NAME NANA NANS NAPE NAPS NEAP
NEAR NEAT NEED NEON NERD NEST NETS NIBS NICE NIGH NINE NIPS NITS NODE NODS NOIR NONE NOON NOPE NORM
NOSE NOTE OARS OATH OATS OBOE ODDS ODES OGLE OGRE OHMS OILS OLEO OMEN OMIT ONCE ONES ONTO OOPS OPAL
OPEN OPTS ORAL ORBS ORCA ORCS ORES PACE PACT PADS PAGE PAID PAIL PAIN PAIR PALE PALL PALM PALS PANE
PANG PANS PANT PAPA PARE PARS PART PASS PAST PATE PATH PATS PEAL PEAR PEAS PEAT PECS PEED PEEL PEEP
PEER PEES PEGS PELT PENS PENT PEON PERT PESO PEST PETS PICA PICS PIED PIER PIES PIGS PILE PILL PINE
PING PINS PINT PIPE PIPS PITH PITS PLAN PLEA PLOD PLOP PLOT PODS POEM POET POLE POLL POLO POMP POND
POOL POOP POOR POPE POPS PORE PORT POSE POSH POST POTS PRAM PRAT PREP PRIM PROD PROM PROP PROS PSST
RACE RAGA RAGE RAGS RAID RAIL RAIN RAMP RAMS RANG RANI RANT RAPS RAPT RARE RASH RASP RATE RATS READ
REAL REAM REAP REAR REDO REDS REED REEL REIN REND RENT REPS REST RHEA RIAL RIBS RICE RICH RIDE RIDS
RIGS RILE RILL RIME RIMS RIND RING RIOT RIPE RIPS RISE RITE ROAD ROAM ROAN ROAR ROBE ROBS RODE RODS
ROES ROIL ROLE ROLL ROMP ROOM ROOT ROPE ROSE ROTA ROTE ROTS SACS SAGA SAGE SAGO SAGS SAID SAIL SALE
SALT SAME SAND SANE SANG SANS SAPS SARI SASH SATE SCAB SCAD SCAM SCAN SCAR SCAT SCOT SEAL SEAM SEAR
SEAS SEAT SECS SECT SEED SEEM SEEN SEEP SEER SEES SELL SEMI SEND SENT SERA SETS SHAH SHAM SHED SHIM
SHIN SHIP SHOD SHOE SHOO SHOP SHOT SIDE SIGH SIGN SILL SILO SILT SINE SING SINS SIPS SIRE SIRS SITE
SITS SLAB SLAG SLAM SLAP SLAT SLED SLID SLIM SLIP SLIT SLOB SLOE SLOG SLOP SLOT SMOG SNAG SNAP SNIP
SNOB SNOT SOAP SOAR SOBS SODA SODS SOIL SOLD SOLE SOLO SOME SONG SONS SOON SOOT SOPS SORE SORT SPAM
SPAN SPAR SPAS SPAT SPEC SPED SPIN SPIT SPOT STAB STAG STAR STAT STEM STEP STIR STOP TABS TACT TADA
TAGS TAIL TALC TALE TALL TAME TAMP TAMS TANG TANS TAPE TAPS TARE TARN TARO TARP TARS TART TEAL TEAM
TEAR TEAS TEAT TECH TEED TEEM TEEN TEES TELL TEMP TEND TENS TENT TERM TERN TEST THAN THAT THEE THEM
THEN THIN THIS TICS TIDE TIED TIER TIES TILE TILL TILT TIME TINE TINS TINT TIPS TIRE TOAD TOED TOES
TOGA TOGS TOIL TOLD TOLL TOMB TOME TOMS TONE TONG TONS TOOL TOON TOOT TOPS TORE TORN TORS TORT TOSS
TOTE TOTS TRAM TRAP TREE TRIM TRIO TRIP TROD TROT TSAR

ABATE ABBOT ABIDE ABLER ABODE ABORT ACHED ACHES ACIDS ACORN ACRES ACRID ACTED ACTOR ADAGE ADAPT
ADDED ADDER ADEPT ADIOS ADMIN ADMIT ADOBE ADOPT ADORE ADORN AGAIN AGENT AGING AGREE AHEAD AIDED
AIDES AILED AIMED AIRED AISLE ALARM ALDER ALERT ALGAE ALIAS ALIBI ALIEN ALIGN ALLOT ALOES ALOHA
ALONE ALONG ALPHA ALTAR ALTER ALTOS AMASS AMBER AMBLE AMEND AMENS AMIGO AMINO AMISS AMONG AMPLE
ANGEL ANGER ANGLE ANIME ANODE AORTA APACE APART APING APPLE APRON ARBOR AREAS ARENA ARIAS ARISE
ARMED ARMOR AROMA AROSE ARSON ASHEN ASHES ASIDE ASPEN ASSET ASTER ASTIR ATLAS ATOLL ATOMS ATONE
ATTIC BABES BADGE BAGEL BAILS BAITS BALED BALER BALES BALLS BALMS BALSA BANAL BANDS BANES BANGS
BARBS BARDS BARED BARER BARES BARGE BARNS BARON BASED BASER BASES BASIC BASIL BASIN BASIS BASTE
BATCH BATHE BATHS BATON BEACH BEADS BEAMS BEANS BEARD BEARS BEAST BEATS BEECH BEEPS BEERS BEETS
BEGAN BEGAT BEGET BEGIN BEGOT BEING BELCH BELIE BELLE BELLS BELTS BENCH BENDS BERET BERGS BERTH
BETAS BIBLE BIDED BIDES BIGOT BILLS BINDS BINGE BINGO BIOME BIPED BIRCH BIRDS BIRTH BISON BITER
BITES BLABS BLADE BLAME BLAND BLARE BLAST BLEAT BLEED BLEEP BLEND BLESS BLIMP BLIND BLIPS BLISS
BLOAT BLOBS BLOCS BLOGS BLOND BLOOD BLOOM BLOTS BOARD BOARS BOAST BOATS BODED BODES BOILS BOLTS
BOMBS BONDS BONED BONES BONGO BOOED BOOMS BOONS BOORS BOOST BOOTH BOOTS BORED BORES BORNE BRACE
BRADS BRAGS BRAID BRAIN BRAND BRASH BRASS BRATS BREAD BREAM BREED BRIAR BRIBE BRIDE BRIGS BRIMS
BRINE BRING BROAD BROIL BROOD BROOM BROTH CABIN CABLE CACAO CACHE CACTI CADET CAGED CAGES CAIRN
CALLS CALMS CAMEL CAMEO CAMPS CANAL CANED CANES CANOE CANON CAPER CAPES CARAT CARBS CARDS CARED
CARER CARES CARGO CAROB CAROL CARPS CARTS CASED CASES CASTE CASTS CATCH CATER CEASE CEDAR CEDED
CEDES CELEB CELLO CELLS CENTS CHAIN CHAIR CHAMP CHANT CHAOS CHAPS CHARD CHARM CHARS CHART CHASE
CHASM CHATS CHEAP CHEAT CHEEP CHEER CHESS CHEST CHIDE CHILD CHILI CHILL CHIME CHIMP CHINA CHINO
CHINS CHIPS CHIRP CHITS CHOIR CHOMP CHOPS CHORD CHORE CHOSE CIDER CIGAR CIRCA CITED CITES CLAIM
CLAMP CLAMS CLANG CLANS CLAPS CLASH CLASP CLASS CLEAN CLEAR CLEAT CLIMB CLING CLIPS CLODS CLOGS
CLONE CLOSE CLOTH CLOTS COACH COALS COAST COATS COBRA COCOA CODAS CODED CODER CODES COILS COINS
COLAS COLDS COLON COLOR COLTS COMAS COMBO COMBS COMES COMET COMIC COMMA CONDO CONES CONGA COOED
COOLS COOPS COOTS COPED COPES COPSE CORAL CORDS CORED CORER CORES CORGI CORNS COSTS CRABS CRAGS
CRAMP CRAMS CRANE CRASH CRASS CRATE CREAM CREDO CREED CREEL CREEP CREPE CREPT CRESS CREST CRIBS
CRIED CRIER CRIES CRIME CRIMP CRISP CROCS CRONE CROON CROPS CROSS DACES DALES DAMES DANCE DARED
DARES DARNS DARTS DATED DATER DATES DEALS DEALT DEANS DEARS DEATH DEBIT DEBTS DECAL DECOR DEEDS
DEEMS DEIGN DELIS DELLS DELTA DEMON DEMOS DENIM DENSE DENTS DEPOT DEPTH DETER DIALS DICED DICER
DICES DIETS DIGIT DIMES DINED DINER DINES DINGO DINGS DINOS DIODE DIRER DIRGE DISCO DISCS DITCH
DITTO DODGE DODOS DOERS DOGMA DOING DOLED DOLES DOLLS DOLTS DOMES DONOR DOOMS DOORS DOPED DOPES
DORMS DOSED DOSES DOTED DOTER DOTES DRAGS DRAIN DRAMA DRAMS DRAPE DREAD DREAM DREAR DREGS DRESS
DRIED DRIER DRIES DRILL DRIPS DROID DROLL DRONE DROOL DROOP DROPS DROSS EAGER EAGLE EARED EARLS
EARNS EARTH EASED EASEL EASES EATEN EATER EDGED EDGES EDICT EDITS EERIE EGGED EGRET EIDER EIGHT
ELATE ELDER ELECT ELITE ELOPE EMAIL EMBER EMIRS EMITS EMOTE ENACT ENDED ENROL ENTER EPICS EPOCH
ERASE ERECT ERODE ERRED ERROR ESTER ETHER ETHIC ETHOS GABLE GAINS GAITS GALAS GALES GALLS GAMED
GAMER GAMES GAMMA GANGS GAOLS GAPED GAPES GARBS GASES GASPS GATED GATES GATOR GEARS GEESE GENES
GENIE GENRE GENTS GERMS GHOST GIANT GILDS GILLS GIRDS GIRLS GIRTH GISMO GLADE GLAND GLARE GLASS
GLEAM GLEAN GLENS GLIDE GLINT GLOAT GLOBE GLOBS GLOOM GLOSS GNASH GNATS GNOME GOADS GOALS GOATS
GOING GOLEM GONGS GOODS GOONS GOOPS GOOSE GORED GORES GORGE GRABS GRACE GRADE GRADS GRAIL GRAIN
GRAMS GRAND GRANS GRANT GRAPE GRAPH GRASP GRASS GRATE GREAT GREBE GREED GREEN GREET GRIDS GRILL
GRIME GRIND GRINS GRIPE GRIPS GRIST GRITS GROAN GROIN GROOM GROPE GROSS HABIT HAILS HAIRS HALAL
HALLS HALOS HALTS HANDS HANGS HARES HARMS HARPS HARSH HASTE HATCH HATED HATER HATES HEADS HEALS
HEAPS HEARD HEARS HEART HEATS HEDGE HEEDS HEELS HEIRS HEIST HELLO HELMS HELPS HENCE HERBS HERDS
HERON HIDES HIGHS HILLS HILTS HINDS HINGE HINTS HIPPO HIRED HIRES HITCH HOARD HOBOS HOIST HOLDS
HOLED HOLES HOMES HONED HONES HONOR HOODS HOOPS HOOTS HOPED HOPES HORDE HORNS HORSE HOSED HOSER
HOSES HOSTS HOTEL ICIER ICING ICONS IDEAL IDEAS IDIOM IDIOT IDLED IDLER IDLES IDOLS IGLOO IMAGE
INANE INDIE INEPT INERT INGOT INLET INNER INSET INTER INTRO IONIC IRATE IRONS ISLES ISLET ITEMS
LABEL LABOR LACED LACES LADEN LADLE LAGER LAIRD LAIRS LAMAS LAMBS LAMER LAMPS LANCE LANDS LANES
LAPEL LAPSE LARCH LARGE LASER LASSO LASTS LATCH LATER LATHE LATHS LATTE LEACH LEADS LEANS LEANT
LEAPS LEAPT LEARN LEASE LEASH LEAST LEDGE LEECH LEERS LEGAL LEGIT LEMON LENDS LEPER LIARS LIBEL
LIEGE LIGHT LILAC LILTS LIMBO LIMBS LIMES LIMIT LIMOS LIMPS LINED LINEN LINER LINES LIONS LISPS
LISTS LITER LITHE LITRE LLAMA LOADS LOANS LOATH LOBES LOCAL LOCHS LODGE LOGIC LOGOS LOINS LOLLS
LONER LONGS LOOMS LOONS LOOPS LOOSE LOOTS LOPED LOPES LORDS LOSER LOSES LOTTO MACES MACHO MACRO
MADAM MAGES MAGIC MAGMA MAIDS MAILS MAIMS MAINS MALES MALLS MAMAS MAMBA MANES MANGA MANGO MANIA
MANIC MANNA MANOR MAPLE MARCH MARES MARSH MASON MASTS MATCH MATED MATES MATTE MEALS MEANS MEANT
MEATS MEDAL MEDIA MEDIC MEETS MELDS MELEE MELON MELTS MEMES MEMOS MENDS MERGE MERIT MESAS METAL
METER METRE METRO MICRO MIDGE MIDST MIGHT MILES MILLS MIMED MIMES MIMIC MINCE MINDS MINED MINER
MINES MINOR MINTS MIRED MIRES MIRTH MISER MISTS MITER MITES MITRE MITTS MOANS MOATS MOCHA MODEL
MODEM MODES MOIST MOLAR MOLDS MOLES MOLLS MOLTS MONTH MOOCH MOODS MOOED MOONS MOORS MOOSE MOPED
MOPES MORAL MORPH MOTEL MOTES MOTHS MOTOR MOTTO NACHO NADIR NAILS NAMED NAMES NANAS NAPES NASAL
NATAL NEARS NEEDS NEIGH NERDS NESTS NICER NICHE NIECE NIGHT NINES NINTH NITER NOBLE NODES NOISE
NOMAD NOOSE NORMS NORTH NOSED NOSES NOTCH NOTED NOTES OARED OASES OASIS OATEN OATHS OBESE OBOES
OCEAN OCHER OCHRE OCTAL OCTET ODDER OGLED OGLES OGRES OILED OILER OLDEN OLDER OMEGA OMENS OMITS
ONION ONSET OPALS OPENS OPERA OPINE OPTED OPTIC ORATE ORBIT ORCAS ORDER ORGAN OTHER OTTER PACED
PACER PACES PACTS PAGAN PAGED PAGER PAGES PAILS PAINS PAINT PAIRS PALED PALER PALES PALLS PALMS
PANDA PANEL PANES PANGS PANIC PANTO PANTS PAPAL PAPAS PAPER PARCH PARED PARER PARES PARSE PARTS
PASTA PASTE PASTS PATCH PATEN PATES PATHS PATIO PEACE PEACH PEALS PEARL PEARS PECAN PEDAL PEELS
PEEPS PEERS PELTS PENAL PENCE PEONS PERCH PERIL PESOS PESTO PESTS PETAL PETER PHASE PHONE PHOTO
PIANO PICAS PIECE PIERS PILED PILES PILLS PILOT PINCH PINED PINES PINGS PINTO PINTS PIPED PIPER
PIPES PITCH PITON PLACE PLAID PLAIN PLAIT PLANE PLANS PLANT PLATE PLEAD PLEAS PLEAT PLIED PLIES
PLODS PLOPS PLOTS POACH POEMS POETS POINT POISE POLAR POLES POLLS PONDS POOLS POOPS POPES PORCH
PORED PORES PORTS POSED POSER POSES POSIT POSSE POSTS PRAMS PRATE PRATS PREEN PREPS PRESS PRICE
PRIDE PRIED PRIES PRIME PRIMO PRINT PRIOR PRISM PROBE PRODS PROMO PROMS PRONE PRONG PROPS PROSE
PSALM RABBI RABID RACED RACER RACES RADAR RADII RADIO RAGAS RAGED RAGES RAIDS RAILS RAINS RAISE
RAMPS RANCH RANGE RANTS RAPID RARER RASPS RATED RATER RATES RATIO REACH REACT READS REALM REAMS
REAPS REARS REBAR REBEL RECAP RECON REDID REEDS REELS REGAL REHAB REIGN REINS RELIC RELIT REMAP
REMIT RENAL RENDS RENTS REPEL RESAT RESET RESIN RESIT RESTS RETIE RETRO RHINO RIDER RIDES RIDGE
RIGHT RIGID RILED RILES RILLS RINDS RINGS RINSE RIOTS RIPEN RIPER RISEN RISER RISES RITES ROACH
ROADS ROAMS ROARS ROAST ROBED ROBES ROBIN ROBOT RODEO ROILS ROLES ROLLS ROMPS RONDO ROOMS ROOST
ROOTS ROPED ROPES ROSES ROSIN ROTAS ROTOR SABER SABLE SABRE SAGAS SAGES SAILS SAINT SALAD SALES
SALON SALSA SALTS SAMBA SANDS SANER SARIS SATED SATES SATIN SCABS SCALD SCALE SCALP SCAMP SCAMS
SCANS SCANT SCARE SCARS SCENE SCENT SCION SCOLD SCONE SCOOP SCOOT SCOPE SCORE SCORN SCRAM SCRAP
SCREE SEALS SEAMS SEARS SEATS SECTS SEDAN SEDGE SEEDS SEEMS SEEPS SEERS SEINE SELLS SEMIS SENDS
SENOR SENSE SEPAL SEPIA SERGE SETTS SHADE SHAHS SHALE SHALL SHALT SHAME SHAMS SHAPE SHARD SHARE
SHARP SHEAR SHEDS SHEEN SHEEP SHEER SHEET SHELL SHIMS SHINE SHINS SHIPS SHIRE SHIRT SHOAL SHOES
SHONE SHOOS SHOOT SHOPS SHORE SHORN SHORT SHOTS SHRED SIDED SIDES SIDLE SIEGE SIGHS SIGHT SIGNS
SILLS SILOS SILTS SINCE SINES SINGE SINGS SIRED SIREN SIRES SITAR SITED SITES SLABS SLAGS SLAIN
SLAMS SLANT SLAPS SLASH SLATE SLATS SLEDS SLEEP SLEET SLEPT SLICE SLIDE SLIME SLING SLIPS SLITS
SLOBS SLOES SLOGS SLOOP SLOPE SLOPS SLOSH SLOTH SLOTS SMALL SMART SMASH SMEAR SMELL SMELT SMILE
SMITE SMITH SMOTE SNAGS SNAIL SNAPS SNARE SNARL SNEER SNIDE SNIPE SNIPS SNOBS SNOOP SNOOT SNORE
SNORT SOAPS SOARS SOBER SODAS SOILS SOLAR SOLED SOLES SOLID SOLOS SONAR SONGS SONIC SORER SORES
SORTS SPACE SPADE SPAMS SPANS SPARE SPARS SPASM SPATE SPATS SPEAR SPECS SPEED SPELL SPELT SPEND
SPENT SPICE SPIED SPIEL SPIES SPILL SPILT SPINE SPINS SPIRE SPITE SPITS SPLIT SPOIL SPOOL SPOON
SPORE SPORT SPOTS SPRAT SPREE SPRIG STABS STAGE STAGS STAIN STAIR STALE STALL STAMP STAND STARE
STARS START STASH STATE STATS STEAD STEAL STEAM STEED STEEL STEEP STEER STEIN STEMS STENT STEPS
STERN STILE STILL STILT STING STINT STIRS STOAT STOIC STOLE STOMP STONE STOOD STOOL STOOP STOPS
STORE STORM STRAP STREP STRIP STROP TABLE TAILS TAINT TALES TALON TAMED TAMER TAMES TAMPS TANGO
TANGS TAPED TAPER TAPES TAPIR TARES TARNS TAROS TAROT TARPS TARTS TASTE TEACH TEALS TEAMS TEARS
TEASE TEATS TEEMS TEENS TEETH TELLS TEMPO TEMPS TEMPT TENDS TENET TENON TENOR TENSE TENTH TENTS
TEPEE TEPID TERMS TERNS TERSE TESTS THEIR THEME THERE THESE THINE THING THIRD THONG THORN THOSE
THREE THROB TIARA TIDAL TIDED TIDES TIERS TIGER TIGHT TILED TILER TILES TILLS TILTS TIMED TIMER
TIMES TIMID TINES TINGE TINTS TIRED TIRES TITAN TITHE TITLE TOADS TOAST TOGAS TOILE TOILS TOLLS
TOMBS TOMES TONAL TONED TONER TONES TONGS TONIC TONNE TOOLS TOONS TOOTH TOOTS TOPIC TORCH TORSO
TORTS TOTAL TOTED TOTEM TOTES TRACE TRACT TRADE TRAIL TRAIN TRAIT TRAMP TRAMS TRANS TRAPS TRASH
TREAD TREAT TREED TREES TREND TRESS TRIAD TRIAL TRIBE TRICE TRIED TRIES TRILL TRIMS TRIOS TRIPE
TRIPS TRITE TROLL TROOP TROPE TROTS TSARS

ABATED ABATES ABBOTS ABIDES ABLEST ABOARD ABORTS ABROAD ABSENT ACCENT ACCEPT ACCESS ACCORD ACHING
ACORNS ACROSS ACTING ACTION ACTORS ADAGES ADAPTS ADDERS ADDING ADEPTS ADMINS ADMITS ADOBES ADOPTS
ADORED ADORES ADORNS AERIAL AGENDA AGENTS AGREED AGREES AIDING AILING AIMING AIRING AISLES ALARMS
ALDERS ALERTS ALIBIS ALIENS ALIGHT ALIGNS ALMOND ALMOST ALPINE ALTARS ALTERS AMBLED AMBLES AMENDS
AMOEBA ANCHOR ANGELS ANGERS ANGLED ANGLES ANIMAL ANIMES ANODES ANTHEM ANTLER APPEAL APPEAR APPEND
APPLES APRONS ARBORS ARCADE ARCANE ARCHED ARCHER ARCHES ARDENT ARENAS ARIGHT ARISEN ARISES ARMADA
ARMIES ARMING ARMORS AROMAS ARREST ARSONS ARTIST ASCEND ASCENT ASHCAN ASHORE ASIDES ASLEEP ASPECT
ASPENS ASSERT ASSESS ASSETS ASSIGN ASSIST ASTERN ASTERS ASTRAL ATOLLS ATOMIC ATONED ATONES ATTACH
ATTAIN ATTEND ATTICS ATTIRE BABBLE BABIES BADGED BADGER BADGES BAGELS BAGGED BAILED BAITED BALDER
BALERS BALING BALLAD BALLET BALLOT BALSAS BANANA BANDED BANDIT BANGED BANGLE BANNED BANNER BANTER
BARBER BAREST BARGED BARGES BARING BARONS BARRED BARREL BARREN BARTER BASHED BASHES BASING BASINS
BASSES BASTED BASTES BATHED BATHER BATHES BATONS BATTED BATTER BATTLE BEACON BEADED BEAGLE BEAMED
BEARDS BEARER BEASTS BEATEN BEATER BECAME BECOME BEDDED BEEPED BEETLE BEGGAR BEGGED BEGINS BEHIND
BEINGS BELIED BELIES BELLES BELONG BELTED BENIGN BERATE BERETS BERTHS BESIDE BETIDE BETTER BIASED
BIASES BIBLES BICEPS BIDDER BIDING BIGGER BIGOTS BILLED BINDER BIOMES BIPEDS BIRTHS BISONS BISTRO
BITERS BITING BITTEN BITTER BLADES BLAMED BLAMES BLARED BLARES BLASTS BLEACH BLEATS BLEEDS BLEEPS
BLENDS BLIMPS BLINDS BLITHE BLOATS BLONDE BLONDS BLOODS BLOOMS BOARDS BOASTS BOATER BOBBED BOBCAT
BODIES BODING BOGGLE BOILED BOILER BOLDER BOLTED BOMBED BONDED BONGOS BONING BONNET BOOING BOOMED
BOOSTS BOOTED BOOTHS BOPPED BORDER BORING BOSSED BOSSES BOTHER BOTTLE BOTTOM BRACED BRACES BRAIDS
BRAINS BRAISE BRANCH BRANDS BREACH BREADS BREAST BREATH BREEDS BRIARS BRIBED BRIBES BRIDES BRIDGE
BRIDLE BRIGHT BRINES BRINGS BROACH BROILS BRONCO BROOCH BROODS BROOMS BROTHS CABINS CABLED CABLES
CACAOS CACHES CADDIE CADETS CAGING CAIRNS CALICO CALLED CALLER CALMED CALMER CAMBER CAMELS CAMEOS
CAMERA CAMPED CAMPER CANALS CANCEL CANDID CANDLE CANINE CANING CANNED CANNON CANNOT CANOES CANONS
CANTER CAPERS CAPPED CAPTOR CARATS CARBON CAREER CARERS CARGOS CARING CAROBS CAROLS CARPET CARROT
CARTED CARTEL CARTER CARTON CASHED CASHES CASING CASINO CASTER CASTES CASTLE CATERS CATTLE CEASED
CEASES CEDARS CEDING CELLAR CELLOS CEMENT CENSOR CENTER CENTRE CEREAL CHAINS CHAIRS CHALET CHAMPS
CHANCE CHANGE CHANTS CHAPEL CHARGE CHARMS CHARTS CHASED CHASER CHASES CHASMS CHASTE CHEATS CHEEPS
CHEERS CHEESE CHESTS CHIDED CHIDES CHILLI CHILLS CHIMED CHIMES CHIMPS CHINAS CHIRPS CHISEL CHOICE
CHOIRS CHOMPS CHOOSE CHORAL CHORDS CHORES CHOSEN CHROME CIDERS CIGARS CINDER CINEMA CIPHER CIRCLE
CITIES CITING CLAIMS CLAMPS CLANGS CLASPS CLEANS CLEARS CLEATS CLENCH CLERIC CLIENT CLIMBS CLINCH
CLINGS CLINIC CLONED CLONES CLOSED CLOSER CLOSES CLOSET CLOTHE CLOTHS COARSE COASTS COATED COBRAS
COCOAS COCOON CODERS CODGER CODING COERCE COILED COINED COLDER COLLAR COLLIE COLONS COLORS COMBAT
COMBED COMBOS COMETS COMICS COMING COMMAS COMMON CONDOR CONDOS CONGAS CONNED COOING COOLED COOLER
COOPER COPIED COPIER COPIES COPING COPPER COPSES CORALS CORDON CORGIS CORING CORNER CORNET CORONA
CORPSE CORRAL CORSET COSMIC COSMOS COTTON CRADLE CRAMPS CRANED CRANES CRATER CRATES CREAMS CREASE
CREATE CREDIT CREDOS CREEDS CREELS CREEPS CREPES CRESTS CRIERS CRIMES CRIMPS CRINGE CRISES CRISIS
CRISPS CRITIC CRONES CROONS DABBED DABBLE DAGGER DAMAGE DAMMED DAMPEN DAMPER DAMSEL DANCED DANCER
DANCES DANGER DANGLE DAPPER DARING DARNED DARTED DASHED DASHES DATING DEALER DEARER DEATHS DEBATE
DEBITS DEBRIS DECADE DECALS DECENT DECIDE DEEMED DEEPER DEGREE DELETE DELTAS DEMAND DEMISE DEMONS
DENIAL DENIED DENIES DENOTE DENSER DENTED DEPART DEPEND DEPOTS DEPTHS DESERT DESIGN DESIRE DETACH
DETAIL DETAIN DETECT DETERS DETEST DIADEM DIALED DIAPER DICING DIESEL DIETED DIGEST DIGITS DILATE
DIMMED DIMMER DIMPLE DINERS DINING DINNER DIODES DIPPED DIPPER DIRECT DIREST DIRGES DISCOS DISHED
DISHES DISMAL DOCILE DOCTOR DODGED DODGES DOGGED DOGMAS DOLING DOLLAR DOLLOP DOMAIN DOMINO DONNED
DONORS DOODLE DOOMED DOPING DORSAL DOSING DOTING DOTTED DRAGON DRAINS DRAMAS DRAPED DRAPES DREADS
DREAMS DREAMT DREDGE DRENCH DRIERS DRIEST DRILLS DROIDS DRONED DRONES DROOLS DROOPS EAGLES EARNED
EARNER EARTHS EASELS EASIER EASING EATERS EATING ECHOED ECHOES ECLAIR EDGING EDIBLE EDICTS EDITED
EDITOR EGGING EGRETS EIDERS EIGHTH EITHER ELATED ELATES ELDERS ELDEST ELECTS ELICIT ELOPED ELOPES
EMAILS EMBERS EMBLEM EMERGE EMOTED EMOTES EMPIRE ENABLE ENACTS ENAMEL ENCODE ENDING ENGAGE ENGINE
ENIGMA ENLIST ENRAGE ENROLS ENTERS ENTICE ENTIRE ENTREE EPOCHS ERASED ERASER ERASES ERECTS ERODED
ERODES ERRAND ERRING ERRORS ESCAPE ESCORT ESTATE ESTEEM ESTERS ETCHED ETCHES ETHERS ETHICS ETHNIC
GABBED GABLES GADGET GAGGED GAINED GAITER GALLED GALLON GALLOP GAMBIT GAMBLE GAMERS GAMING GANDER
GAPING GARAGE GARBLE GARDEN GARGLE GARISH GARLIC GARNET GARTER GASHED GASHES GASPED GASSED GATHER
GATING GATORS GEARED GELLED GENIES GENRES GENTLE GERBIL GHOSTS GIANTS GIGGLE GILDED GINGER GIRDED
GIRDER GIRDLE GIRTHS GLADES GLANCE GLANDS GLARED GLARES GLEAMS GLEANS GLIDED GLIDER GLIDES GLINTS
GLITCH GLOATS GLOBAL GLOBES GNOMES GOADED GOALIE GOBBLE GOBLET GOBLIN GOGGLE GOLDEN GOPHER GORGED
GORGES GORING GOSPEL GOTTEN GRACED GRACES GRADED GRADES GRAILS GRAINS GRANDS GRANTS GRAPES GRAPHS
GRASPS GRATED GRATER GRATES GREASE GREBES GREENS GREETS GRILLE GRILLS GRINDS GRIPED GRIPES GROANS
GROCER GROINS GROOMS GROPED GROPES HABITS HAILED HALTED HALTER HAMLET HAMMER HAMPER HANDED HANDLE
HANGAR HANGED HANGER HAPPEN HARBOR HARDEN HARDER HARMED HARPED HASHED HASHES HASTEN HATERS HATING
HATRED HEADED HEADER HEALED HEALER HEALTH HEAPED HEARTH HEARTS HEATED HEATER HEDGED HEDGES HEEDED
HEELED HEIGHT HEISTS HELMET HELPED HELPER HEMMED HERALD HERDED HERMIT HEROES HEROIC HERONS HIDDEN
HIDING HIGHER HINDER HINGED HINGES HINTED HIPPOS HIRING HISSED HISSES HITHER HITTER HOARDS HOARSE
HOBBLE HOEING HOGGED HOISTS HOLDER HOLING HONEST HONING HONORS HOOTED HOOTER HOPING HOPPED HOPPER
HORDES HORNET HORRID HORROR HORSES HOSING HOSTED HOSTEL HOTELS HOTTER ICICLE ICIEST IDEALS IDIOMS
IDIOTS IDLERS IDLEST IDLING IGLOOS IGNITE IGNORE IMAGES IMPACT IMPAIR IMPART IMPORT IMPOSE INCHED
INCHES INCITE INCOME INDEED INDENT INDIGO INGEST INGOTS INHALE INLAND INLETS INMATE INNATE INNING
INSANE INSECT INSERT INSETS INSIDE INSIST INSOLE INSTEP INTACT INTEND INTENT INTERN INTERS INTROS
IRISES IRONED IRONIC ISLAND ISLETS ITALIC ITCHED ITCHES LABELS LABORS LACING LADDER LADIES LADLED
LADLES LAGERS LAGGED LAGOON LAIRDS LAMENT LAMEST LANCES LANDED LANDER LAPELS LAPPED LAPSED LAPSES
LAPTOP LARDER LARGER LASERS LASHED LASHES LASSES LASSOS LASTED LATENT LATEST LATHER LATHES LATTER
LATTES LEADER LEANED LEANER LEAPED LEARNS LEARNT LEASED LEASES LEDGER LEDGES LEERED LEGEND LEGION
LEMONS LENDER LENGTH LENSES LEPERS LEPTON LESSEN LESSER LESSON LETTER LIABLE LIBELS LICHEN LIGHTS
LILACS LILIES LIMITS LIMPED LIMPET LINEAR LINENS LINERS LINGER LINING LISPED LISTED LISTEN LITERS
LITRES LITTER LITTLE LLAMAS LOADED LOADER LOANED LOATHE LOBBED LOCALE LOCALS LOCATE LODGED LODGER
LODGES LOGGED LOITER LOLLED LONERS LONGED LONGER LOOMED LOOPED LOOSED LOOSEN LOOSER LOOSES LOOTED
LOOTER LOPING LOPPED LOSERS LOSING LOSSES LOTION MACROS MADAMS MADDER MAGGOT MAGNET MAGPIE MAILED
MAIMED MALICE MALLET MAMBAS MAMMAL MANAGE MANGER MANGLE MANIAC MANIAS MANNED MANNER MANORS MANTEL
MANTLE MANTRA MAPLES MAPPED MARBLE MARGIN MARINA MARINE MAROON MARRED MARTEN MASCOT MASHED MASHER
MASHES MASONS MASSES MASTER MATING MATRON MATTER MEAGER MEANER MEDALS MEDDLE MEDIAN MEDICS MELONS
MELTED MEMBER MEMOIR MENACE MENDED MENDER MENTAL MENTOR MEREST MERGED MERGER MERGES MERITS MESHED
MESHES MESSED MESSES METALS METEOR METERS METHOD METRES METRIC METROS MIDDLE MIDGES MILDER MILLED
MILLER MIMICS MIMING MINCED MINCES MINDED MINDER MINERS MINGLE MINING MINION MINORS MINTED MIRAGE
MIRING MIRROR MISERS MISLED MISSED MISSES MISTED MISTER MITERS MITRES MITTEN MOANED MOBBED MOBILE
MOCHAS MODELS MODEMS MODERN MODEST MOLARS MOLDED MOLTED MOLTEN MOMENT MONTHS MOOING MOORED MOPEDS
MOPING MOPPED MORALE MORALS MORBID MOROSE MORPHS MORSEL MORTAL MORTAR MOSAIC MOSSES MOTELS MOTHER
MOTION MOTORS NABBED NACHOS NAGGED NAILED NAMING NAPPED NATION NEARED NEARER NEATER NECTAR NEEDED
NEEDLE NEGATE NEIGHS NESTED NESTLE NETHER NETTED NETTLE NIBBLE NICEST NICHES NIECES NIGHTS NIMBLE
NINTHS NIPPED NOBLER NOBLES NODDED NOGGIN NOISES NOMADS NOODLE NOOSES NORMAL NOSIER NOSING NOTICE
NOTING NOTION OBLIGE OBTAIN OCEANS OCELOT OCTETS ODDEST OGLING OILING OLDEST OMELET ONIONS ONSETS
OPENED OPENER OPERAS OPINED OPINES OPPOSE OPTICS OPTING OPTION ORACLE ORANGE ORATED ORATES ORATOR
ORBITS ORCHID ORDAIN ORDEAL ORDERS ORGANS ORIENT ORIGIN ORIOLE ORNATE ORPHAN OTHERS OTTERS PACERS
PACING PADDED PADDLE PAGANS PAGERS PAGING PAGODA PAINED PAINTS PAIRED PALACE PALATE PALEST PALING
PALLET PALLID PALMED PAMPER PANDAS PANDER PANELS PANICS PANNED PANTED PAPERS PARADE PARCEL PARDON
PARENT PARING PARISH PARLOR PARROT PARSED PARSES PARSON PARTED PASSED PASSES PASTAS PASTED PASTEL
PASTES PASTOR PATENT PATIOS PATROL PATRON PATTED PATTER PEALED PEARLS PEBBLE PECANS PEDALS PEDDLE
PEELED PEELER PEEPED PEEPER PEERED PEGGED PELLET PELTED PENCIL PENNED PEOPLE PEPPER PERILS PERIOD
PERISH PERMIT PERSON PESTER PESTLE PETALS PETERS PETITE PETREL PETROL PETTED PHASED PHASES PHONED
PHONES PHOTOS PHRASE PIANOS PICNIC PIECED PIECES PIERCE PIGEON PIGLET PILING PILLAR PILOTS PIMPLE
PINCER PINGED PINING PINNED PINTOS PIPERS PIPING PIPPED PIRATE PISTOL PISTON PITIED PITIES PITTED
PLACED PLACES PLACID PLAIDS PLAINS PLAITS PLANES PLANET PLANTS PLASMA PLATED PLATEN PLATES PLEADS
PLEASE PLEATS PLEDGE PLIANT PLIERS PLINTH POETIC POINTS POISED POISES POISON POLICE POLISH POLITE
POLLED POLLEN POMADE PONCHO PONDER PONIES POODLE POOLED POORER POPLAR POPPED PORING PORTAL PORTED
PORTER POSERS POSHER POSIES POSING POSITS POSSES POSTAL POSTED POSTER POTATO POTENT POTION POTTED
POTTER PRAISE PRANCE PRATED PRATES PREACH PREENS PRESET PRESTO PRICED PRICES PRIDES PRIEST PRIMAL
PRIMED PRIMER PRIMES PRINCE PRINTS PRIORS PRISMS PRISON PROBED PROBES PROMPT PRONGS PROPER PROTON
PSALMS RABBIS RABBIT RACERS RACING RADARS RADIAL RADIOS RADISH RAGGED RAGING RAIDED RAIDER RAILED
RAINED RAISED RAISES RAISIN RAMBLE RAMMED RANCID RANDOM RANGED RANGER RANGES RANSOM RANTED RAPIDS
RAPIER RAPPED RAPPER RAPTOR RAREST RASCAL RASHES RASPED RATHER RATING RATION RATIOS RATTLE REACTS
READER REALMS REAPED REAPER REARED REASON REBARS REBATE REBELS RECALL RECAPS RECEDE RECENT RECESS
RECIPE RECITE RECOIL RECORD RECTOR REDDER REDEEM REDIAL REDOES REDONE REELED REGARD REGION REGRET
REIGNS REINED RELATE RELENT RELICS RELIED RELIES RELISH RELOAD REMADE REMAIN REMIND REMITS REMOTE
RENAME RENDER RENTAL RENTED RENTER REOPEN REPAID REPAIR REPEAL REPEAT REPELS REPENT REPORT REPOSE
RESALE RESEND RESENT RESETS RESIDE RESIGN RESINS RESIST RESOLD RESORT RESTED RESTER RETAIL RETAIN
RETELL RETIED RETIES RETINA RETIRE RETOLD RETORT RHINOS RIBBED RIBBON RICHER RICHES RIDDEN RIDDLE
RIDERS RIDGED RIDGES RIDING RIGGED RIGHTS RILING RINGED RINGER RINSED RINSES RIOTED RIPENS RIPEST
RIPPED RIPPLE RISERS RISING ROAMED ROAMER ROARED ROASTS ROBBED ROBBER ROBING ROBINS ROBOTS RODENT
RODEOS ROILED ROLLED ROLLER ROMPED RONDOS ROOSTS ROOTED ROPING ROSIER ROSTER ROTATE ROTORS ROTTED
ROTTEN SABERS SABLES SABRES SADDER SADDLE SAGGED SAILED SAILOR SAINTS SALADS SALAMI SALINE SALMON
SALONS SALOON SALSAS SALTED SAMBAS SAMPLE SANDAL SANDED SANDER SANEST SAPPED SASHES SATING SATINS
SATIRE SCALDS SCALED SCALES SCALPS SCAMPS SCARCE SCARED SCARES SCENES SCENIC SCENTS SCHEME SCHOOL
SCIONS SCOLDS SCONES SCOOPS SCOOTS SCOPES SCORCH SCORED SCORER SCORES SCORNS SCRAMS SCRAPE SCRAPS
SCREAM SCREEN SCRIBE SCRIPT SCROLL SEALED SEALER SEAMED SEARCH SEARED SEASON SEATED SECOND SECRET
SECTOR SEDANS SEDGES SEEDED SEEING SEEMED SEEPED SEETHE SELDOM SELECT SELLER SENATE SENDER SENILE
SENIOR SENSED SENSES SENSOR SEPALS SEPTET SERENE SERIAL SERIES SERMON SESAME SETTER SETTLE SHADED
SHADES SHAMAN SHAMED SHAMES SHAPED SHAPES SHARDS SHARED SHARER SHARES SHEARS SHEETS SHELLS SHIELD
SHINED SHINER SHINES SHIRES SHIRTS SHOALS SHOOTS SHORED SHORES SHORTS SHREDS SHRILL SHRIMP SHRINE
SIDING SIDLED SIDLES SIEGES SIESTA SIGHED SIGHTS SIGNAL SIGNED SILENT SIMMER SIMPLE SINGED SINGER
SINGES SINGLE SINNED SINNER SIPPED SIRENS SIRING SISTER SITARS SITCOM SITING SITTER SLANTS SLATED
SLATES SLEDGE SLEEPS SLICED SLICER SLICES SLIDER SLIDES SLIGHT SLIMED SLIMES SLINGS SLOGAN SLOOPS
SLOPED SLOPES SLOTHS SMEARS SMELLS SMELTS SMILED SMILES SMITES SMITHS SMOOTH SNAILS SNARED SNARES
SNARLS SNATCH SNEERS SNIPED SNIPER SNIPES SNOOPS SNOOTS SNORED SNORER SNORES SNORTS SOAPED SOARED
SOBBED SOCCER SOCIAL SODDEN SOILED SOLDER SOLEMN SOLIDS SOLING SOMBER SOMBRE SONARS SONATA SONNET
SOONER SOOTHE SORDID SOREST SORTED SORTER SPACED SPACES SPADED SPADES SPARED SPARER SPARES SPARSE
SPASMS SPATES SPEARS SPEECH SPEEDS SPELLS SPENDS SPICED SPICES SPIDER SPIELS SPILLS SPINAL SPINES
SPIRAL SPIRES SPIRIT SPITED SPITES SPLASH SPLEEN SPLICE SPLINT SPLITS SPOILS SPOILT SPONGE SPOOLS
SPOONS SPORES SPORTS SPRAIN SPRANG SPRATS SPREAD SPREES SPRIGS SPRING SPRINT SPRITE STABLE STAGED
STAGES STAINS STAIRS STALER STALLS STAMEN STAMPS STANCE STANDS STAPLE STARCH STARED STARES STARTS
STATED STATES STATIC STEALS STEAMS STEEDS STEELS STEEPS STEERS STEINS STENCH STENTS STEPPE STEREO
STERNS STILES STILLS STILTS STINGS STINTS STITCH STOATS STOICS STOLEN STOLES STOMPS STONED STONES
STOOLS STOOPS STORED STORES STORMS STRAIN STRAIT STRAND STRAPS STRATA STREAM STREET STRESS STRICT
STRIDE STRING STRIPE STRIPS STRODE STROLL STRONG STROPS TABLED TABLES TABLET TAGGED TAILED TAILOR
TAINTS TALENT TALLER TALONS TAMERS TAMEST TAMING TAMPED TAMPER TANDEM TANGLE TANGOS TANNED TANNER
TANNIN TAPERS TAPING TAPIRS TAPPED TARGET TARMAC TAROTS TARRED TARTAN TARTAR TARTER TASSEL TASTED
TASTER TASTES TEAMED TEAPOT TEASED TEASER TEASES TEEING TEEMED TEETER TEETHE TELLER TEMPER TEMPLE
TEMPOS TEMPTS TENANT TENDED TENDER TENDON TENETS TENNER TENNIS TENORS TENSED TENSER TENSES TENTED
TENTHS TERMED TERROR TERSER TESTED TESTER TETHER THATCH THEIRS THEMED THEMES THESES THESIS THINGS
THIRDS THIRST THONGS THORNS THRASH THREAD THREAT THREES THRICE THRILL THROAT THROBS THRONE TIARAS
TIDIED TIDIER TIDIES TIDING TIERED TIGERS TIGHTS TILERS TILING TILLED TILLER TILTED TIMBER TIMERS
TIMING TINDER TINGED TINGES TINGLE TINIER TINNED TINNER TINSEL TINTED TIPPED TIPPER TIPTOE TIRADE
TIRING TITANS TITHES TITLED TITLES TOASTS TODDLE TOEING TOGGLE TOILED TOILET TOLLED TOMATO TOMCAT
TONERS TONICS TONING TONNES TONSIL TOOTED TOPICS TOPPED TOPPER TOPPLE TORRID TORSOS TOSSED TOSSES
TOTALS TOTEMS TOTING TOTTER TRACED TRACER TRACES TRACTS TRADED TRADER TRADES TRAGIC TRAILS TRAINS
TRAITS TRAMPS TRANCE TREADS TREATS TREBLE TREMOR TRENCH TRENDS TRIADS TRIALS TRIBAL TRIBES TRILLS
TRIPLE TRIPOD TROLLS TROOPS TROPES TROPIC

ABATING ABORTED ACCENTS ACCEPTS ACCORDS ACTIONS ADAPTED ADOPTED ADORING ADORNED AERIALS AGENDAS
AIRLINE ALARMED ALERTED ALIASES ALIGNED ALMONDS ALTERED AMASSED AMASSES AMBLING AMENDED AMOEBAS
ANCHORS ANGERED ANGLING ANIMALS ANTHEMS ANTHILL ANTLERS APPEALS APPEARS APPENDS APRICOT ARCADES
ARCHERS ARCHING ARISING ARMADAS ARRESTS ARTISTS ASCENDS ASCENTS ASHCANS ASPECTS ASSERTS ASSIGNS
ASSISTS ASTRIDE ATLASES ATONING ATTAINS ATTENDS BABBLED BABBLES BADGERS BADGING BAGGING BAILING
BAITING BALDEST BALLADS BALLETS BALLOTS BANANAS BANDING BANDITS BANGING BANGLES BANNERS BANNING
BANTERS BARBERS BARGING BARISTA BARRAGE BARRELS BARRIER BARRING BARTERS BASHING BASTING BATCHES
BATHERS BATHING BATTERS BATTING BATTLED BATTLES BEACHES BEACONS BEADING BEAGLES BEAMING BEARERS
BEARING BEATERS BEATING BECOMES BEDDING BEDTIME BEEPING BEETLES BEGGARS BEGGING BELATED BELCHED
BELCHES BELONGS BELTING BENCHES BENDING BENEATH BERATED BERATES BERRIES BESIDES BETTING BIASING
BIDDERS BIDDING BIGGEST BILLING BINDERS BINDING BIRCHES BISTROS BLABBED BLAMING BLANDER BLARING
BLASTED BLEATED BLEEPED BLENDED BLESSED BLESSES BLINDED BLINDER BLISTER BLOATED BLONDES BLOOMED
BLOSSOM BLOTTED BOARDED BOASTED BOATERS BOBBING BOBCATS BOILERS BOILING BOLDEST BOLTING BOMBING
BONDING BONNETS BOOMING BOOSTED BOOTING BOPPING BORDERS BOSSING BOTHERS BOTTLED BOTTLES BOTTOMS
BRACING BRAGGED BRAIDED BRAISED BRAISES BRANDED BREASTS BREATHE BREATHS BRIBING BRIDGED BRIDGES
BRIDLES BRIMMED BRITTLE BROADER BROILED BRONCOS BROODED BROTHER CABLING CADDIES CALICOS CALLERS
CALLING CALMEST CALMING CAMERAS CAMPERS CAMPING CANCELS CANDLES CANINES CANNONS CANTERS CAPITAL
CAPPING CAPTAIN CAPTORS CARBONS CAREERS CARMINE CARPETS CARRIED CARRIES CARROTS CARTELS CARTING
CARTONS CARTOON CASHING CASINOS CASTERS CASTING CASTLES CATCHES CATERED CEASING CELLARS CEMENTS
CENSORS CENTERS CENTRAL CENTRES CEREALS CERTAIN CHAINED CHALETS CHANCES CHANGED CHANGES CHANNEL
CHANTED CHAPELS CHAPTER CHARGED CHARGES CHARIOT CHARMED CHARRED CHARTED CHARTER CHASERS CHASING
CHATTED CHEAPER CHEATED CHEEPED CHEERED CHEESES CHEETAH CHIDING CHILLED CHIMING CHIPPED CHIRPED
CHISELS CHOICES CHOMPED CHOOSES CHOPPED CINDERS CINEMAS CIPHERS CIRCLED CIRCLES CITADEL CLAIMED
CLAMPED CLANGED CLAPPED CLASHED CLASHES CLASPED CLASSED CLASSES CLEANED CLEANER CLEANSE CLEARED
CLEARER CLERICS CLIENTS CLIMATE CLIMBED CLINICS CLIPPED CLOGGED CLONING CLOSEST CLOSETS CLOSING
CLOTHED CLOTHES CLOTTED COACHED COACHES COASTED COASTER COATING COCOONS CODGERS COERCED COERCES
COILING COINING COLDEST COLLARS COLLIES COLORED COMBATS COMBING COMMENT COMPASS CONCERT CONDORS
CONNING COOLERS COOLEST COOLING COPIERS COPPERS CORDONS CORNERS CORNETS CORONAS CORPSES CORRALS
CORSETS COSTING COTTAGE COTTONS CRADLED CRADLES CRAMMED CRAMPED CRANING CRASHED CRASHES CRATERS
CREAMED CREASED CREASES CREATED CREATES CREDITS CRESTED CRIMPED CRINGED CRINGES CRISPER CRITICS
CRITTER CROONED CROPPED CROSSED CROSSES DABBING DABBLED DABBLES DAGGERS DAIRIES DAMAGED DAMAGES
DAMMING DAMPENS DAMPEST DAMSELS DANCERS DANCING DANGERS DANGLED DANGLES DARNING DARTING DASHING
DEALERS DEALING DEAREST DEBATED DEBATES DECADES DECIDED DECIDES DEEMING DEEPEST DEGREES DELETED
DELETES DEMANDS DENIALS DENOTED DENOTES DENSEST DENTING DENTIST DEPARTS DEPENDS DESERTS DESIGNS
DESIRED DESIRES DESPAIR DESPITE DESSERT DETAILS DETAINS DETECTS DETESTS DIADEMS DIALING DIAMOND
DIAPERS DIARIES DIESELS DIETING DIGESTS DIGGING DILATED DILATES DIMMING DIMPLES DINGOES DINNERS
DIORAMA DIPPERS DIPPING DIRECTS DISHING DISTANT DITCHED DITCHES DOCTORS DODGING DOGGING DOLLARS
DOLLOPS DOLPHIN DOMAINS DONNING DOODLED DOODLES DOOMING DOTTING DRAGGED DRAGONS DRAINED DRAPING
DREADED DREAMED DREAMER DREDGED DREDGES DRESSED DRESSES DRILLED DRIPPED DRONING DROOLED DROOPED
DROPPED EARLIER EARLOBE EARNERS EARNEST EARNING EARRING EASIEST EASTERN ECHOING ECLAIRS EDITING
EDITORS ELATING ELECTED ELEMENT ELICITS ELOPING EMAILED EMBLEMS EMERALD EMERGED EMERGES EMITTED
EMOTING EMPIRES EMPORIA ENABLED ENABLES ENACTED ENCODED ENCODES ENDORSE ENGAGED ENGAGES ENGINES
ENIGMAS ENLISTS ENRAGED ENRAGES ENROLED ENTERED ENTICED ENTICES ENTREES ENTRIES ERASERS ERASING
ERECTED ERODING ERRANDS ESCAPED ESCAPES ESCORTS ESTATES ESTEEMS ETCHING GABBING GADGETS GAGGING
GAINING GAITERS GALLING GALLONS GALLOPS GAMBITS GAMBLED GAMBLES GANDERS GARAGES GARBLED GARBLES
GARDENS GARGLED GARGLES GARLAND GARMENT GARNETS GARTERS GASHING GASPING GASSING GATHERS GEARING
GELLING GERBILS GETTING GIGGLED GIGGLES GILDING GINGERS GIRDERS GIRDING GIRDLES GLACIER GLANCED
GLANCES GLARING GLASSES GLEAMED GLEANED GLIDERS GLIDING GLINTED GLISTEN GLITTER GLOATED GLOSSES
GNASHED GNASHES GOADING GOALIES GOBBLED GOBBLES GOBLETS GOBLINS GOGGLES GOPHERS GORGING GORILLA
GOSPELS GRABBED GRACING GRADING GRANDER GRANDMA GRANDPA GRANITE GRANTED GRASPED GRASSES GRATERS
GRATING GREASED GREASES GREATER GREENER GREETED GRILLED GRILLES GRINNED GRIPING GRIPPED GRISTLE
GRITTED GROANED GROCERS GROOMED GROPING GROSSER HAILING HALTERS HALTING HAMLETS HAMMERS HAMPERS
HAMSTER HANDING HANDLED HANDLES HANGARS HANGERS HANGING HAPPENS HAPPIER HARBORS HARDENS HARDEST
HARDIER HARMING HARNESS HARPING HARSHER HASHING HASTENS HATCHED HATCHES HEADERS HEADING HEALERS
HEALING HEAPING HEARING HEARTHS HEATERS HEATING HEDGING HEEDING HEELING HEIGHTS HELMETS HELPERS
HELPING HEMMING HERALDS HERDING HERMITS HERRING HIGHEST HINDERS HINGING HINTING HISSING HITCHED
HITCHES HITTERS HITTING HOARDED HOARSER HOBBLED HOBBLES HOGGING HOISTED HOLDERS HOLDING HONORED
HOOTERS HOOTING HOPPERS HOPPING HORNETS HORRORS HOSTAGE HOSTELS HOSTING HOTTEST ICICLES IGNITED
IGNITES IGNORED IGNORES IMAGINE IMPACTS IMPAIRS IMPARTS IMPORTS IMPOSED IMPOSES INCENSE INCHING
INCITED INCITES INCOMES INDENTS INGESTS INHALED INHALES INMATES INNINGS INSECTS INSERTS INSIDES
INSISTS INSOLES INSPIRE INSTALL INSTEAD INSTEPS INTENDS INTENSE INTERNS IRONING ISLANDS ITCHING
LABELED LABORED LADDERS LADLING LAGGING LAGOONS LAMENTS LANDERS LANDING LANTERN LAPPING LAPSING
LAPTOPS LARCHES LARDERS LARGEST LASHING LASTING LATCHED LATCHES LATERAL LATHERS LEACHED LEACHES
LEADERS LEADING LEANEST LEANING LEAPING LEARNED LEARNER LEASHES LEASING LEDGERS LEECHES LEERING
LEGENDS LEGIONS LENDERS LENDING LENGTHS LEOPARD LEPTONS LESSENS LESSONS LETTERS LETTING LICENSE
LICHENS LIGHTED LIGHTER LIMITED LIMPETS LIMPING LINGERS LIONESS LISPING LISTENS LISTING LITTERS
LITTLER LOADERS LOADING LOANING LOATHED LOATHES LOBBING LOBSTER LOCALES LOCATED LOCATES LODGERS
LODGING LOGGING LOITERS LOLLING LONGEST LONGING LOOMING LOOPING LOOSENS LOOSEST LOOSING LOOTERS
LOOTING LOPPING LOTIONS MACHINE MAGGOTS MAGNETS MAGPIES MAILING MAIMING MALLETS MAMMALS MANAGED
MANAGER MANAGES MANGERS MANGLED MANGLES MANGOES MANIACS MANNERS MANNING MANSION MANTELS MANTLES
MAPPING MARBLES MARCHED MARCHES MARGINS MARINAS MARINES MARITAL MARRIED MARRIES MARRING MARSHES
MARTENS MASCOTS MASHING MASTERS MATCHED MATCHES MATRONS MATTERS MEANDER MEANEST MEANING MEDDLED
MEDDLES MEETING MELTING MEMBERS MEMOIRS MENACED MENACES MENDERS MENDING MENTION MENTORS MERGERS
MERGING MERITED MESHING MESSAGE MESSING METEORS METHODS MIDDLES MILDEST MILLERS MILLING MINCING
MINDERS MINDING MINERAL MINGLED MINGLES MINIONS MINTING MIRAGES MIRRORS MISLEAD MISSING MISTING
MITTENS MOANING MOBBING MOBILES MODELED MOISTEN MOISTER MOLDING MOLTING MOMENTS MONARCH MONGREL
MONITOR MONSTER MOOCHED MOOCHES MOORING MOPPING MORNING MORPHED MORSELS MORTALS MORTARS MOSAICS
MOTHERS MOTIONS MOTTOES NABBING NAGGING NAILING NAPPING NARRATE NATIONS NEAREST NEARING NEATEST
NECTARS NEEDING NEEDLES NEGATED NEGATES NEIGHED NEITHER NESTING NESTLED NESTLES NETTING NETTLES
NIBBLED NIBBLES NIPPING NITRATE NOBLEST NODDING NOGGINS NOODLES NOSTRIL NOTCHED NOTCHES NOTICED
NOTICES NOTIONS OBLIGED OBLIGES OBTAINS OCELOTS OCTAGON OMELETS OMITTED OPENERS OPENING OPERATE
OPPOSED OPPOSES OPTIONS ORACLES ORANGES ORATION ORATORS ORBITED ORCHARD ORCHIDS ORDAINS ORDEALS
ORDERED ORIENTS ORIGINS ORIOLES ORPHANS PADDING PADDLED PADDLES PAGODAS PAINING PAINTED PAINTER
PAIRING PALACES PALATES PALETTE PALLETS PALMING PAMPERS PANDERS PANNING PANTHER PANTING PARADED
PARADES PARCELS PARCHED PARCHES PARDONS PARENTS PARLORS PARROTS PARSING PARSNIP PARSONS PARTIAL
PARTIES PARTING PARTNER PASSING PASTELS PASTIES PASTIME PASTING PASTORS PATCHED PATCHES PATENTS
PATIENT PATROLS PATRONS PATTERN PATTERS PATTING PEACHES PEALING PEASANT PEBBLES PEDALED PEDDLED
PEDDLES PEELERS PEELING PEEPING PEERING PEGGING PELICAN PELLETS PELTING PENCILS PENDANT PENNIES
PENNING PEOPLES PEPPERS PERCHED PERCHES PERHAPS PERIODS PERMITS PERSIST PERSONS PESTERS PESTLES
PETERED PETRELS PETTING PHANTOM PHASING PHONING PHRASES PICNICS PIECING PIERCED PIERCES PIGEONS
PIGLETS PILGRIM PILLARS PILOTED PIMPLES PINCERS PINCHED PINCHES PINGING PINNING PIPPING PIRATES
PISTOLS PISTONS PITCHED PITCHER PITCHES PITTING PLACING PLAINER PLANETS PLANNED PLANTED PLANTER
PLASTER PLASTIC PLATING PLATTER PLEADED PLEASED PLEASER PLEASES PLEATED PLEDGED PLEDGES PLINTHS
PLODDED PLOPPED PLOTTED POACHED POACHES POINTED POINTER POISING POISONS POLICED POLICES POLLING
POMADES PONCHOS PONDERS POODLES POOLING POOREST POPLARS POPPING PORCHES PORTALS PORTERS PORTING
PORTION POSHEST POSSESS POSTERS POSTING POTIONS POTTERS POTTING PRAISED PRAISES PRANCED PRANCES
PRATING PREENED PREPARE PRESENT PRESETS PRESSED PRESSES PRETEND PRICING PRIESTS PRIMATE PRIMERS
PRIMING PRINCES PRINTED PRINTER PRISONS PROBING PROBLEM PRODDED PROMISE PROMOTE PROMPTS PROPPED
PROSPER PROTECT PROTEIN PROTEST PROTONS RABBITS RAIDERS RAIDING RAILING RAINING RAISING RAISINS
RAMBLED RAMBLES RAMMING RANCHES RANGERS RANGING RANSOMS RANTING RAPIERS RAPPERS RAPPING RAPTORS
RASCALS RASPING RATIONS RATTLED RATTLES REACHED REACHES REACTED READERS READING REAPERS REAPING
REARING REASONS REBATES RECALLS RECEDED RECEDES RECIPES RECITED RECITES RECOILS RECORDS RECTORS
REDEEMS REDIALS REDOING REELING REGARDS REGIONS REGRETS REIGNED REINING RELATED RELATES RELEASE
RELENTS RELOADS REMAINS REMINDS REMOTES RENAMED RENAMES RENDERS RENDING RENTALS RENTERS RENTING
REOPENS REPAIRS REPEALS REPEATS REPENTS REPLACE REPLIED REPLIES REPORTS REPOSED REPOSES REPTILE
RESENTS RESIDED RESIDES RESIGNS RESISTS RESORTS RESPECT RESPITE RESTART RESTING RESTORE RETAINS
RETELLS RETINAS RETIRED RETIRES RETORTS RETREAT RIBBING RIBBONS RICHEST RIDDING RIDDLES RIDGING
RIGGING RINGERS RINGING RINSING RIOTING RIPENED RIPPING RIPPLED RIPPLES ROACHES ROAMING ROARING
ROASTED ROASTER ROBBERS ROBBING RODENTS ROILING ROLLERS ROLLING ROMPING ROOSTED ROOSTER ROOTING
ROSTERS ROTATED ROTATES ROTTING SADDEST SADDLED SADDLES SADNESS SAGGING SAILING SAILORS SALAMIS
SALMONS SALOONS SALTING SAMPLED SAMPLES SANDALS SANDERS SANDING SAPPING SARDINE SATCHEL SATIATE
SATIRES SCALDED SCALING SCALLOP SCAMMED SCAMPER SCANNED SCARCER SCARING SCARRED SCATTER SCENTED
SCHEMED SCHEMES SCHOOLS SCIENCE SCOLDED SCOOPED SCOOTED SCOOTER SCORERS SCORING SCORNED SCRAPED
SCRAPER SCRAPES SCRATCH SCREAMS SCREENS SCRIBES SCRIPTS SCROLLS SEALING SEAMING SEARING SEASIDE
SEASONS SEATING SECONDS SECRETS SECTORS SEEDING SEEMING SEEPING SEETHED SEETHES SELECTS SELLERS
SELLING SENATES SENATOR SENDERS SENDING SENIORS SENSING SENSORS SEPTETS SERIALS SERMONS SERPENT
SESAMES SETTERS SETTING SETTLED SETTLER SETTLES SHADING SHAMANS SHAMING SHAPING SHARING SHARPEN
SHARPER SHATTER SHEARED SHELLED SHELTER SHIELDS SHINGLE SHINING SHIPPED SHOOTER SHOPPED SHORING
SHORTEN SHORTER SHRIMPS SHRINES SIBLING SIDLING SIESTAS SIGHING SIGHTED SIGNALS SIGNING SILENCE
SILLIER SIMMERS SIMPLER SINGERS SINGING SINGLES SINNERS SINNING SIPPING SISTERS SITCOMS SITTERS
SITTING SLAMMED SLANTED SLAPPED SLASHED SLASHES SLATING SLEDGES SLEEPER SLICING SLIDERS SLIDING
SLIMING SLIMMER SLIPPED SLIPPER SLITHER SLOGANS SLOGGED SLOPING SLOPPED SLOSHED SLOSHES SLOTTED
SMALLER SMARTER SMASHED SMASHES SMEARED SMELLED SMELTED SMILING SMITING SMITTEN SMOOTHS SMOTHER
SNAGGED SNAPPED SNARING SNARLED SNEERED SNIPERS SNIPING SNIPPED SNOOPED SNORING SNORTED SOAPING
SOARING SOBBING SOILING SOLDERS SOLDIER SONATAS SONNETS SOONEST SOOTHED SOOTHES SORTERS SORTING
SPACING SPADING SPAMMED SPANIEL SPANNED SPANNER SPAREST SPARING SPARRED SPARSER SPEARED SPELLED
SPENDER SPICING SPIDERS SPILLED SPINACH SPINNER SPIRALS SPIRITS SPITING SPLEENS SPLICED SPLICES
SPLINTS SPOILED SPONGED SPONGES SPOONED SPORTED SPOTTED SPRAINS SPREADS SPRINGS SPRINTS SPRITES
STABBED STABLES STAGGER STAGING STAINED STALEST STALLED STAMENS STAMMER STAMPED STANCES STAPLED
STAPLER STAPLES STARING STARLET STARRED STARTED STARTER STARTLE STASHED STASHES STATING STATION
STEALTH STEAMED STEAMER STEELED STEEPED STEEPER STEEPLE STEERED STEMMED STENCIL STEPPED STEPPES
STEREOS STERILE STERNER STETSON STILLED STINGER STIPEND STIRRED STOMACH STOMPED STONING STOOPED
STOPPED STORAGE STORIES STORING STORMED STRAINS STRAITS STRANDS STRANGE STREAMS STREETS STRETCH
STRIDES STRINGS STRIPED STRIPES STROLLS TABLETS TABLING TAGGING TAILING TAILORS TAINTED TALENTS
TALLEST TAMPERS TAMPING TANDEMS TANGLED TANGLES TANNING TAPERED TAPPING TARGETS TARMACS TARRING
TARTANS TARTEST TASSELS TASTERS TASTIER TASTING TEACHER TEACHES TEAMING TEAPOTS TEARING TEASERS
TEASING TEATIME TEEMING TEETERS TEETHED TEETHES TELLERS TELLING TEMPERS TEMPEST TEMPLES TEMPTED
TENANTS TENDING TENDONS TENSEST TENSING TENTING TERMING TERMITE TERRACE TERRAIN TERRIER TERRORS
TERSEST TESTERS TESTING TETHERS THEATER THEATRE THEMING THERMAL THINNER THIRSTS THISTLE THREADS
THREATS THRILLS THROATS THRONES TIERING TIGHTEN TIGHTER TILLERS TILLING TILTING TIMBERS TINGING
TINGLED TINGLES TINIEST TINNING TINTING TIPPING TIRADES TITLING TOASTED TOASTER TODDLED TODDLER
TODDLES TOGGLES TOILETS TOILING TOLLING TOMCATS TONIGHT TONSILS TOOTING TOPPING TOPPLED TOPPLES
TORCHED TORCHES TORMENT TORRENT TOSSING TOTALED TOTTERS TRACING TRACTOR TRADERS TRADING TRAILED
TRAILER TRAINED TRAINEE TRAINER TRAITOR TRAMPED TRAMPLE TRANCES TRAPPED TRASHED TRASHES TREATED
TREBLES TREEING TREMBLE TREMORS TRENDED TRESSES TRESTLE TRIDENT TRILLED TRIMMED TRIMMER TRIPLED
TRIPLES TRIPODS TRIPPED TROLLED TROOPED TROPICS TROTTED TROTTER

ABORTING ACCEPTED ACCESSED ACCESSES ADAPTING ADMITTED ADOPTING ADORNING AGREEING AIRLINES ALARMING
ALERTING ALIGNING ALTERING AMASSING AMENDING ANCHORED ANGERING ANTEATER ANTHILLS APPEALED APPEARED
APPENDED APRICOTS ARRESTED ASCENDED ASSERTED ASSESSED ASSESSES ASSIGNED ASSISTED ATTACHED ATTACHES
ATTAINED ATTENDED BABBLING BARISTAS BARRAGES BARRIERS BARTERED BATTERED BATTLING BECOMING BEDTIMES
BELCHING BELONGED BERATING BLABBING BLANDEST BLASTING BLEACHED BLEACHES BLEATING BLEEDING BLEEPING
BLENDING BLESSING BLINDEST BLINDING BLISTERS BLOATING BLOOMING BLOSSOMS BLOTTING BOARDING BOASTING
BOOSTING BORDERED BOTHERED BOTTLING BRAGGING BRAIDING BRAISING BRANCHED BRANCHES BRANDING BREACHES
BREATHED BREATHES BREEDING BRIDGING BRIGHTER BRIMMING BRINGING BROACHES BROADEST BROILING BROOCHES
BROODING BROTHERS CANCELED CAPITALS CAPTAINS CARTOONS CATCHING CATERING CENSORED CENTERED CHAINING
CHANGING CHANNELS CHANTING CHAPTERS CHARGING CHARIOTS CHARMING CHARRING CHARTERS CHARTING CHATTING
CHEAPEST CHEATING CHEEPING CHEERING CHEETAHS CHILDREN CHILLING CHIPPING CHIRPING CHOMPING CHOOSING
CHOPPING CIRCLING CITADELS CLAIMING CLAMPING CLANGING CLAPPING CLASHING CLASPING CLASSING CLEANERS
CLEANEST CLEANING CLEANSED CLEANSES CLEAREST CLEARING CLENCHED CLENCHES CLIMATES CLIMBING CLINCHED
CLINCHES CLINGING CLIPPING CLOGGING CLOTHING CLOTTING COACHING COASTERS COASTING COERCING COLORING
COMMENTS CONCERTS CORNERED COTTAGES CRADLING CRAMMING CRAMPING CRASHING CREAMING CREASING CREATING
CREDITED CREEPING CRESTING CRIMPING CRINGING CRISPEST CRITTERS CROONING CROPPING CROSSING DABBLING
DAMAGING DAMPENED DANGLING DEBATING DECIDING DELETING DEMANDED DENOTING DENTISTS DEPARTED DEPENDED
DESERTED DESIGNED DESIRING DESSERTS DETACHED DETACHES DETAILED DETAINED DETECTED DETERRED DETESTED
DIAMONDS DIGESTED DILATING DIORAMAS DIRECTED DITCHING DOLPHINS DOMINOES DOODLING DRAGGING DRAINING
DREADING DREAMERS DREAMING DREDGING DRENCHED DRENCHES DRESSING DRILLING DRIPPING DROOLING DROOPING
DROPPING EARLOBES EARRINGS ELECTING ELEMENTS ELICITED EMAILING EMERALDS EMERGING EMITTING ENABLING
ENACTING ENCODING ENDORSED ENDORSES ENGAGING ENLISTED ENRAGING ENROLING ENTERING ENTICING ERECTING
ESCAPING ESCORTED ESTEEMED GAMBLING GARBLING GARDENED GARGLING GARLANDS GARMENTS GATHERED GIGGLING
GLACIERS GLANCING GLEAMING GLEANING GLINTING GLISTENS GLITCHES GLITTERS GLOATING GNASHING GOBBLING
GORILLAS GRABBING GRANDEST GRANDMAS GRANDPAS GRANITES GRANTING GRASPING GREASING GREATEST GREENEST
GREETING GRILLING GRINDING GRINNING GRIPPING GRITTING GROANING GROOMING GROSSEST HAMMERED HAMPERED
HAMSTERS HANDLING HAPPENED HARDENED HARSHEST HASTENED HATCHING HERRINGS HINDERED HITCHING HOARDING
HOARSEST HOBBLING HOISTING HONORING HOSTAGES IGNITING IGNORING IMAGINED IMAGINES IMPAIRED IMPARTED
IMPORTED IMPOSING INCITING INDENTED INGESTED INHALING INSERTED INSISTED INSPIRED INSPIRES INSTALLS
INTENDED LABELING LABORING LAMENTED LANTERNS LATCHING LATHERED LEACHING LEARNERS LEARNING LEOPARDS
LESSENED LICENSES LIGHTEST LIGHTING LIMITING LINGERED LISTENED LITTERED LITTLEST LOATHING LOBSTERS
LOCATING LOITERED LOOSENED MACHINES MANAGERS MANAGING MANGLING MANSIONS MARCHING MASTERED MATCHING
MATTERED MEANDERS MEDDLING MENACING MENTIONS MERITING MESSAGES MINERALS MINGLING MISLEADS MODELING
MOISTENS MOISTEST MONARCHS MONGRELS MONITORS MONSTERS MOOCHING MORNINGS MORPHING NARRATED NARRATES
NARRATOR NEGATING NEIGHING NESTLING NIBBLING NITRATES NOSTRILS NOTCHING NOTICING OBLIGING OBTAINED
OCTAGONS OMITTING OPERATED OPERATES OPPOSING OPPOSITE ORATIONS ORBITING ORCHARDS ORDAINED ORDERING
ORIENTED PADDLING PAINTERS PAINTING PALETTES PAMPERED PANDERED PANTHERS PARADING PARCHING PARDONED
PARISHES PARSNIPS PARTNERS PASTIMES PATCHING PATIENTS PATTERED PATTERNS PEASANTS PEDALING PEDDLING
PELICANS PENDANTS PERCHING PERISHED PERISHES PERSISTS PESTERED PETERING PIERCING PILGRIMS PILOTING
PINCHING PITCHERS PITCHING PLAINEST PLANNING PLANTERS PLANTING PLASTERS PLASTICS PLATTERS PLEADING
PLEASING PLEATING PLEDGING PLODDING PLOPPING PLOTTING POACHING POINTERS POINTING POISONED POLICING
POLISHED POLISHES PONDERED PORTIONS POTATOES PRAISING PRANCING PREACHED PREACHES PREENING PREPARED
PREPARES PRESENTS PRESSING PRETENDS PRIMATES PRINTERS PRINTING PROBLEMS PRODDING PROMISED PROMISES
PROMOTED PROMOTES PROMPTED PROPPING PROSPERS PROTECTS PROTEINS PROTESTS RADISHES RAMBLING RATIONED
RATTLING REACHING REACTING REASONED REBELLED RECALLED RECEDING RECESSES RECITING RECOILED RECORDED
REDEEMED REGARDED REIGNING RELATING RELEASED RELEASES RELENTED RELISHED RELISHES RELOADED REMAINED
REMINDED RENAMING REOPENED REPAIRED REPEALED REPEATED REPELLED REPENTED REPLACED REPLACES REPORTED
REPOSING REPTILES RESENTED RESIDING RESIGNED RESISTED RESORTED RESPECTS RESTARTS RESTORED RESTORES
RETAILER RETAINED RETIRING RETORTED RETREATS RIPENING RIPPLING ROASTING ROOSTERS ROOSTING ROTATING
SADDLING SAMPLING SARDINES SATCHELS SCALDING SCALLOPS SCAMMING SCAMPERS SCANNING SCARCEST SCARRING
SCATTERS SCENTING SCHEMING SCIENCES SCOLDING SCOOPING SCOOTERS SCOOTING SCORCHED SCORCHES SCORNING
SCRAMMED SCRAPERS SCRAPING SCRAPPED SCREAMED SCREENED SCROLLED SEARCHED SEARCHES SEASONED SEETHING
SELECTED SENATORS SENORITA SERPENTS SETTLERS SETTLING SHARPENS SHARPEST SHATTERS SHEARING SHEDDING
SHELLING SHELTERS SHIELDED SHINGLES SHIPPING SHOOTING SHOPPING SHORTENS SHORTEST SHREDDED SIBLINGS
SIGHTING SIMMERED SIMPLEST SINGEING SINISTER SLAMMING SLANTING SLAPPING SLASHING SLEEPERS SLEEPING
SLINGING SLIPPERS SLIPPING SLITHERS SLITTING SLOGGING SLOPPING SLOSHING SLOTTING SMALLEST SMARTEST
SMASHING SMEARING SMELLING SMELTING SMOOTHED SMOOTHER SMOTHERS SNAGGING SNAPPING SNARLING SNATCHED
SNATCHES SNEERING SNIPPING SNOOPING SNORTING SOLDERED SOLDIERS SOOTHING SPAMMING SPANIELS SPANNERS
SPANNING SPARRING SPARSEST SPEARING SPEECHES SPEEDING SPELLING SPENDING SPILLING SPINNING SPITTING
SPLASHED SPLASHES SPLICING SPOILING SPONGING SPOONING SPORTING SPOTTING SPRAINED SPRINTED STABBING
STAGGERS STAINING STALLING STAMMERS STAMPING STANDING STAPLERS STAPLING STARCHES STARLETS STARRING
STARTERS STARTING STARTLED STARTLES STASHING STATIONS STEALING STEAMING STEELING STEEPEST STEEPING
STEEPLES STEERING STEMMING STENCHES STENCILS STEPPING STERNEST STETSONS STILLING STINGING STIPENDS
STIRRING STITCHED STITCHES STOMACHS STOMPING STOOPING STOPPING STORMING STRAIGHT STRAINED STRAINER
STRANDED STRANGER STRAPPED STREAMED STRESSED STRESSES STRICTER STRIDING STRIPING STRIPPED STROLLED
STRONGER TAINTING TALISMAN TAMPERED TANGLING TAPERING TARGETED TEACHERS TEACHING TEATIMES TEETERED
TEETHING TEMPERED TEMPESTS TEMPTING TERMITES TERRACES TERRIERS TETHERED THATCHED THATCHES THEATERS
THEATRES THISTLES THRASHED THRASHES THREADED THRILLED THROBBED TIGHTENS TIGHTEST TINGLING TOASTERS
TOASTING TODDLERS TODDLING TOPPLING TORCHING TORMENTS TORRENTS TORTOISE TOTALING TOTTERED TRACTORS
TRAILERS TRAILING TRAINEES TRAINERS TRAINING TRAITORS TRAMPING TRAMPLED TRAMPLES TRAPPING TRASHING
TREADING TREATING TREMBLED TREMBLES TRENCHES TRENDING TRESTLES TRIANGLE TRIDENTS TRILLING TRIMMING
TRIPLING TRIPPING TROLLING TROOPING TROTTERS TROTTING

ACCEPTING ACCESSING ADMITTING ANCHORING ANTEATERS APPEALING APPEARING APPENDING ARRESTING ASCENDING
ASSERTING ASSESSING ASSIGNING ASSISTING ATTACHING ATTAINING ATTENDING BARTERING BATTERING BEGINNING
BELONGING BLEACHING BORDERING BOTHERING BRANCHING BREATHING BRIGHTEST CANCELING CENSORING CENTERING
CLEANSING CLENCHING CLINCHING COMMENTED COMPASSES CORNERING CREDITING DAMPENING DEMANDING DEPARTING
DEPENDING DESERTING DESIGNING DETACHING DETAILING DETAINING DETECTING DETERRING DETESTING DIGESTING
DIRECTING DRENCHING ELICITING ENDORSING ENLISTING ESCORTING ESTEEMING GARDENING GATHERING GLISTENED
GLITTERED HAMMERING HAMPERING HAPPENING HARDENING HARNESSES HASTENING HINDERING IMAGINING IMPAIRING
IMPARTING IMPORTING INDENTING INGESTING INSERTING INSISTING INSPIRING INSTALLED INTENDING LAMENTING
LATHERING LESSENING LINGERING LIONESSES LISTENING LITTERING LOITERING LOOSENING MASTERING MATTERING
MEANDERED MENTIONED MISLEADED MOISTENED NARRATING NARRATORS OBTAINING OPERATING ORDAINING ORIENTING
PAMPERING PANDERING PARDONING PATTERING PERISHING PERSISTED PESTERING PLASTERED POISONING POLISHING
PONDERING POSSESSED POSSESSES PREACHING PREPARING PRESENTED PRETENDED PROMISING PROMOTING PROMPTING
PROSPERED PROTECTED PROTESTED RATIONING REASONING REBELLING RECALLING RECOILING RECORDING RECTANGLE
REDEEMING REGARDING REGRETTED RELEASING RELENTING RELISHING RELOADING REMAINING REMINDING REOPENING
REPAIRING REPEALING REPEATING REPELLING REPENTING REPLACING REPORTING RESENTING RESETTING RESIGNING
RESISTING RESORTING RESPECTED RESTARTED RESTORING RETAILERS RETAINING RETELLING RETORTING RETREATED
SCAMPERED SCATTERED SCORCHING SCRAMMING SCRAPPING SCRATCHED SCRATCHES SCREAMING SCREENING SCROLLING
SEARCHING SEASONING SELECTING SENORITAS SHARPENED SHATTERED SHELTERED SHIELDING SHORTENED SHREDDING
SIMMERING SLITHERED SMOOTHEST SMOOTHING SMOTHERED SNATCHING SOLDERING SPLASHING SPLITTING SPRAINING
SPREADING SPRINGING SPRINTING STAGGERED STAMMERED STARTLING STITCHING STRAINERS STRAINING STRANDING
STRANGEST STRAPPING STREAMING STRESSING STRETCHED STRETCHES STRICTEST STRIPPING STROLLING STRONGEST
TALISMANS TAMPERING TARGETING TEETERING TEMPERING TETHERING THATCHING THRASHING THREADING THRILLING
THROBBING TIGHTENED TORTOISES TOTTERING TRAMPLING TREMBLING TRIANGLES
