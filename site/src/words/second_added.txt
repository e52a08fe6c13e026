AAH AHS BAM CHI COL DAL DOH EBB ELL ERG ETA HAP HIE LAM LEE LOO MOA NEE NTH OBI OHS PAH PHI PHO POI
PSI RAD RAH RHO ROC SIC SOL

AAHS ABED ABET ACAI ACED ACME ACNE AEON AGAR AGOG AMMO APSE BAAS BAHT BATE BERM BIER BLAH BOLA BOLL
BOLO BOSH BRIO CAPO CHIA CIAO CLOP COED COIR COLS DADO DHAL DOTH DREG DRIB EBBS EPEE ERGO ERGS ETAS
GADS GHEE GIBE GLAM GLOP GOER GOTH GROG HART HASP HERO HIED HIES IBIS IMAM IOTA LADE LAMS LIDO LIEN
LIRA LIRE LITE LOCI LODE LOOS LOTH MAMS MART METE MICA MISO MOAS MOSH NOES NORI NOSH OBIS ODOR OOHS
PEPS PERM PITA PLED PLIE POGO PONG POOH ROCS ROOD ROTI SETT SHAD SNIT SOTS STET TACO TAPA TATS TING
TIPI

AAHED ABACI ABASE ABASH ABETS ABHOR ACING ACMES ADDLE AEGIS AEONS AGAPE AGATE AGILE AIOLI ALGAL
AMPED ANGST ANION ANISE ANTES ANTIC APHID APISH APNEA APPAL APSES APTER ARCED ARDOR ARGON ARGOT
ASCOT ASPIC ATILT ATRIA BAAED BACON BAIRN BARRE BASAL BATED BATES BEBOP BEIGE BENTO BERMS BESET
BESTS BETEL BICEP BIDET BIERS BIGHT BILGE BLASE BLEST BLING BOCCE BOGIE BOLAS BOLES BOLLS BOLOS
BORER BORON BOSON BOTCH BRACT BRIER BRILL CABAL CABER CADGE CADRE CALLA CANST CANTO CAPED CAPON
CAPOS CARET CAROM CARTE CHILE CILIA CINCH CLIME CLOMP CLOPS COATI COIRS COLIC COMER CONCH CONED
CONIC CORPS DACHA DADOS DAMPS DEBAR DEICE DICTA DINAR DOEST DOGIE DOLOR DOMED DRABS DRIBS EBBED
EDEMA EDGER ELAND ELIDE EMBED EMCEE EMEND EPEES GELDS GELID GENII GEODE GIBED GIBES GLOOP GLOPS
GOERS GOLDS GONER GORSE GOTHS GROAT HALER HALLO HARED HARTS HASPS HEATH HENGE HENNA HOMED HOMER
IAMBS IMAMS IMPEL INAPT IOTAS LADED LADES LAMED LAMES LANAI LARDS LARGO LIANA LIDOS LIENS LIGER
LIMED LIMNS LINGO LIPID LIRAS LOAMS LOBED LODES LOESS LOGIN LOGON LORIS MALTS MAMBO MAMMA MANGE
MANSE MANTA MARTS MATHS METED METES MINIM MINIS MOCHI MODAL MOIRE MOMMA MOOTS MOREL MORNS MOTET
NAANS NACRE NAIAD NEAPS NITRE NODAL NOONS ODORS OLDIE OOHED OOMPH ORBED OSIER PADRE PAEAN PASHA
PASSE PEATS PENNE PERMS PHIAL PHISH PIPIT PITAS PITTA POLED POLIO POLOS PONGS POOCH PRIMP PRISE
RADON RAITA RAMEN RANIS REARM REBID REPOT RERAN RETAG RHEAS RIALS RICED RICER RICES RIGOR ROANS
ROODS ROTIS SAGER SCADS SCARP SCATS SCRIM SCROD SHADS SHIED SHIER SHIES SHILL SIGIL SIGMA SISAL
SLANG SLIER SLIMS SNITS SNOOD SOOTH SPLAT SPOOR STAID STIES TABOO TACIT TACOS TAIGA TAPAS TATER
TECHS TENCH TETRA THANE THETA THIGH THINS TIBIA TILDE TINGS TIPIS TORTE TROTH

AAHING ABASED ABASES ABBESS ABHORS ABIDED ABLOOM ABODES ABSORB ACCEDE ACCOST ACIDIC ADDICT ADDLED
ADDLES ADHERE ADMIRE ADROIT AERATE AGATES AGEING AGEISM AGEIST AGHAST AGLEAM AIRBAG AIRBED AIRIER
AIRMAN AIRMEN ALBEIT ALBINO ALLEGE ALLIED ALLIES ALLOTS ALOHAS ALPACA ALPHAS AMIDST AMIGOS AMORAL
AMPERE AMPING AMPLER ANALOG ANEMIA ANEMIC ANGLER ANIONS ANNALS ANNEAL ANOINT ANTHER ANTICS AORTAS
APHIDS APIECE APPALL APPALS APPLET APTEST ARABLE ARCING ARCTIC ARDORS ARMLET ARMPIT ARTIER ASCOTS
ASHIER ASHRAM ASLANT ASPIRE ASSAIL ASSENT ASTHMA ATONAL ATRIAL ATTEST BAAING BABIED BADDIE BAGGIE
BAILER BAIRNS BALEEN BALSAM BAMBOO BANGER BANISH BANTAM BAOBAB BARBED BARMAN BARMEN BARRES BASALT
BASEST BASICS BASILS BASSET BATING BATTEN BEANIE BECALM BEDLAM BEDPAN BEDSIT BEEPER BEGETS BEGONE
BEHEAD BEHELD BEHEST BEHOLD BEMOAN BENDER BENTOS BESETS BESTED BESTIE BESTIR BETELS BIDDEN BIDETS
BIGGIE BIGHTS BILGES BILLET BINGED BINGES BINGOS BINNED BIONIC BIOPIC BIRDER BIRDIE BISECT BISHOP
BITMAP BLANCH BLOTCH BOATED BOBBER BOBBIN BOBBLE BODEGA BODICE BODIED BOGGED BOGIES BOLERO BOMBER
BONBON BONIER BONSAI BOODLE BOOGIE BOOHOO BOOMER BOOTEE BOOTIE BORAGE BOREAL BORERS BOSONS BRACER
BRACTS BREAMS BRIDAL BRIERS BRINED CABALS CABANA CABBIE CABERS CACHED CADGED CADGES CADRES CAGIER
CAIMAN CALLAS CANAPE CANCAN CANCER CANDOR CANOED CANOLA CANTON CANTOR CANTOS CAPONS CARDED CAREEN
CARESS CARETS CARIES CAROMS CARPED CARPEL CARREL CASSIA CASTOR CATION CATNAP CATNIP CELIAC CENSER
CERISE CHAISE CHICER CHILES CHINOS CICADA CITRIC CITRON CLAMOR CLARET CLICHE CLIMES CLOCHE CLOMPS
COATIS COBALT COBBLE CODDLE COGENT COGNAC COHEIR COHERE COHORT COMERS COMMIT COMPEL CONGER CONICS
CONING CONMAN CONMEN COOPED COOTIE COPPED COPTER CORBEL CORDED CORERS CORNEA COSIER COSIGN COSINE
COSSET COSTAR COTTER CRANIA CRATED CRECHE DACHAS DAEMON DAHLIA DAISES DAMPED DAMSON DANDLE DAPPLE
DARTER DASHER DEACON DEADEN DEADER DEARIE DEARTH DEBARS DEBASE DEBONE DEBTOR DECAMP DECANT DECEIT
DECODE DECORS DECREE DEEDED DEEPEN DEICED DEICER DEICES DEIGNS DEMEAN DEMOED DEMOTE DENIER DENIMS
DENTAL DEPICT DEPORT DEPOSE DERAIL DERIDE DERMAL DERMIS DESIST DESPOT DIALOG DIATOM DIBBLE DICERS
DICIER DIETER DIGGER DINARS DINGED DINGOS DINNED DIPOLE DIRNDL DISARM DISPEL DISTAL DISTIL DITHER
DITTOS DOABLE DOCENT DODDER DODDLE DODGER DODOES DOGGIE DOGIES DOGLEG DOLLED DOLMEN DOMING DONATE
DOODAD DOPIER DORIES DORMER DOSAGE DOTAGE EAGLED EAGLET EBBING EDDIED EDDIES EDGERS EDGIER EERIER
EGGIER EGGNOG EGOISM EGOIST EGRESS EIGHTS ELANDS ELAPSE ELIDED ELIDES ELITES EMBALM EMBEDS EMBOSS
EMCEED EMCEES EMENDS EMIGRE ENAMOR ENCAMP ENCASE ENCORE ENDEAR ENMESH ENRICH ENROBE ENROLL ENSIGN
ENTAIL ENTOMB ENTRAP EPILOG ERMINE ERRANT ERRATA ESPIED ESPIES ESPRIT ETCHER ETHANE GABBLE GADDED
GAGGLE GALORE GALOSH GAMBOL GAMETE GAMIER GAMMAS GANGED GANNET GAOLED GAOLER GAPPED GARBED GARNER
GARRET GASBAG GASLIT GASMAN GELATI GELATO GELDED GENDER GENERA GENIAL GENOME GEODES GIBBER GIBBET
GIBBON GIBING GIBLET GIGGED GIMBAL GIMLET GISMOS GLAMOR GOATEE GODSON GOINGS GOITER GOITRE GOLEMS
GONERS GONGED GOODIE GOOIER GOOSED GOOSES GORIER GOSSIP GOTCHA GOTHIC GRADER GRAMME GRANGE GRATIN
GRATIS GRIMED GRIMES GROATS GROTTO HADRON HAGGLE HAIRDO HALEST HALLOS HALOED HALOES HAMMED HARASS
HARING HASSLE HATPIN HATTED HATTER HEARER HEARSE HEATHS HECTIC HECTOR HELLOS HELMED HENGES HENNAS
HERBAL HERDER HEREIN HEREON HERETO HERNIA HIPPER HIPPIE HOAGIE HOBBIT HOBNOB HOBOES HOLIER HOLLER
HOMAGE HOMBRE HOMERS HOMIER HOMING HOODED HOODIE HOOPED HOOPLA HOORAH HORNED HORSED HOTBED HOTDOG
HOTPOT IAMBIC IBISES ICECAP ICEMAN ICINGS ICONIC IMAGED IMBIBE IMPALA IMPALE IMPEDE IMPELS IMPISH
INBORN INBRED INCISE INDICT INDIES INDOOR INLAID INMOST INROAD INSEAM INSTAL INSTIL INTONE IODIDE
IODINE IONISE ISOBAR ISOMER LACIER LACTIC LADDIE LADING LAMBDA LAMBED LAMING LAMMED LANAIS LANCED
LANCER LANCET LAPDOG LARDED LARIAT LASSIE LATISH LEADEN LEGATO LENTIL LESION LESSEE LESSOR LETHAL
LIAISE LIANAS LIDDED LIEGES LIGERS LILTED LIMBER LIMING LIMNED LIMPID LINEAL LINNET LINTEL LIPIDS
LISSOM LITCHI LOANER LOGGER LOGINS LOGONS LORDED LOTTOS MADAME MADCAP MADDEN MADMAN MADMEN MAIDEN
MAILER MALIGN MALTED MAMBOS MAMMAS MANGAS MANGOS MANSES MANTAS MANTIS MARACA MARLIN MARMOT MASALA
MASSED MASTED MATCHA MATTED MATTES MEAGRE MEANIE MEDIAL MELDED MENIAL MERINO MERMAN MERMEN METING
METTLE MICRON MICROS MIDAIR MIDDEN MIDRIB MILLET MIMOSA MINIMS MISHAP MITRED MOANER MODALS MODDED
MODISH MOHAIR MOLDER MOMMAS MONGER MOONED MOOTED MOPIER MOPPET MORASS MORELS MOSHED MOSHES MOTETS
MOTTLE MOTTOS NADIRS NAIADS NASALS NATTER NEATEN NIACIN NIPPER NITRIC NOBBLE NOSHED NOSHES NOTATE
OARING OBLONG OBOIST OBSESS OCHERS OCHRES OCTANE OCTOPI OGRESS OILCAN OILERS OILIER OLDIES OLDISH
OMEGAS ONLINE ONSIDE ONSITE OOHING OOLONG OPIATE OSIERS PADRES PAEANS PAELLA PALLED PALLOR PAMPAS
PANINI PANTOS PARIAH PAROLE PARRED PARSEC PARSER PASHAS PASSEL PASSER PATHOS PATINA PEAHEN PECTIN
PEDALO PEDANT PEDLAR PELMET PEPPED PEPTIC PERMED PERTER PHIALS PHLEGM PHOBIA PHOBIC PHONIC PHOTON
PIGGED PIGGIE PIGPEN PINATA PINION PIPITS PIPPIN PISTIL PITONS PITTAS PLANAR PLANED PLANER PODDED
POLING POMELO POMPOM PONGED POPPER POPPET POTASH POTPIE PRECIS PRIDED PRIMPS PRISED PRISES PROLOG
PROMOS PRONTO PROPEL RABBLE RABIES RACIAL RACIER RACISM RACIST RADIAN RAGBAG RAGLAN RAGTAG RAMPED
RAMROD RANCOR RAPPEL RASHER RATERS RATTAN RATTED REAMED REAMER REARMS REBIDS REBIND REBOOT REBORN
RECANT RECAST RECODE REDACT REDCAP REDDEN REGAIN REGALE REGENT REGIME REHABS REHASH REHEAR REHEAT
REHIRE REHOME RELAID REMAND REMAPS REMISS REMOLD REMORA RENEGE RENNET REPAST REPOST REPOTS REREAD
RESEAL RESEAT RESEED RESELL RESHOT RESITS RESOLE RETAGS RETEST RETOOL RHOMBI RIBALD RICERS RICING
RIGGER RIGORS RIMMED RIOTER RIPPER ROADIE ROCOCO ROMPER ROOMED ROOMER ROOMIE ROPIER ROSINS ROTINI
ROTTER SACHET SACRED SADDEN SAGEST SALAAM SAMOSA SAMPAN SARONG SATEEN SCALAR SCAMPI SCARAB SCARPS
SCHEMA SCHISM SCONCE SCOPED SCREED SCRIMP SCRIMS SEABED SEAMAN SEAMEN SEANCE SECANT SECEDE SEDATE
SEEDER SEINES SENORA SENORS SENSEI SEPSIS SEPTIC SERAPE SERAPH SETTEE SHALOM SHAPER SHARPS SHEATH
SHEENS SHEERS SHIEST SHILLS SHOOED SIENNA SIERRA SIGILS SIGMAS SIGNER SIGNET SILAGE SILICA SILTED
SIMIAN SIMILE SIMPER SIPHON SLALOM SLEETS SLEIGH SLIEST SMARTS SMIDGE SMOOCH SNIDER SNITCH SNOODS
SOBERS SOIREE SOLACE SOLOED SOPPED SORBET SORREL SORTIE SPACER SPHERE SPINET SPLATS SPLOSH SPOORS
SPORED SPRIER STALED STALES STANCH STASIS STIGMA STOLID STOOGE STROBE TABARD TABBED TABOOS TACTIC
TAGGER TAGINE TAHINI TAIGAS TAMALE TARPON TATAMI TATERS TATTED TATTER TATTLE TATTOO TEABAG TEASEL
TECHIE TECHNO TEEPEE TEMPED TEMPEH TENPIN TENSOR TEPEES TETRAS THANES THEISM THEIST THENCE THETAS
THIGHS THRESH THROES THRONG TIBIAE TIBIAS TIDBIT TIEPIN TILDES TIMBRE TIPTOP TITBIT TITHED TOECAP
TOGGED TOMTIT TOOLED TOOTLE TORPID TORPOR TORTES TOTTED TRIAGE TRICEP TRIODE TRITER TSETSE

ABANDON ABASHED ABASHES ABASING ABDOMEN ABETTED ABIDING ABOLISH ABREAST ABRIDGE ABSCOND ABSENCE
ABSORBS ABSTAIN ACCEDED ACCEDES ACCLAIM ACCOSTS ACETATE ACETONE ACREAGE ACROBAT ADAMANT ADAPTER
ADAPTOR ADDICTS ADDLING ADDRESS ADENOID ADHERED ADHERES ADIPOSE ADMIRAL ADMIRED ADMIRER ADMIRES
AERATED AERATES AEROBIC AEROSOL AGAINST AGELESS AGITATE AGONISE AILERON AILMENT AIMLESS AIRBAGS
AIRBASE AIRBEDS AIRDROP AIRHEAD AIRIEST AIRLESS AIRMAIL AIRPORT AIRSHIP AIRTIME ALBINOS ALCOHOL
ALGEBRA ALIASED ALIBIED ALIGHTS ALLEGED ALLEGES ALLEGRO ALMANAC ALPACAS ALRIGHT AMBIENT AMIABLE
AMMETER AMMONIA AMNESIA AMOEBAE AMOEBIC AMONGST AMPERES AMPHORA AMPLEST ANAEMIA ANAEMIC ANAGRAM
ANALOGS ANCIENT ANDROID ANEMONE ANGELIC ANGLERS ANGRIER ANIMATE ANISEED ANNEALS ANOINTS ANOTHER
ANTACID ANTENNA ANTHERS ANTIGEN ANTSIER APOSTLE APPALLS APPAREL APPEASE APPLETS APPLIED APPLIES
APPOINT APPRISE APTNESS ARBITER ARCHAIC ARMBAND ARMHOLE ARMLETS ARMLOAD ARMORED ARMPITS ARMREST
ARRAIGN ARRANGE ARREARS ARSENAL ARSENIC ARTICLE ARTIEST ARTISAN ARTLESS ASCETIC ASCRIBE ASEPTIC
ASHAMED ASHIEST ASHRAMS ASININE ASOCIAL ASPIRED ASPIRES ASPIRIN ASSAILS ASSENTS ATHEISM ATHEIST
ATHLETE ATTEMPT ATTESTS ATTIRED ATTIRES ATTRACT BACILLI BADDIES BADNESS BAGGAGE BAGGIER BAGGIES
BAILERS BALANCE BALDRIC BALLAST BALLOON BALMIER BALSAMS BAMBOOS BANDAGE BANDANA BANDIED BANDIES
BANGERS BANSHEE BANTAMS BAOBABS BAPTISE BAPTISM BARBELL BARBING BARCODE BARGAIN BARMAID BARMIER
BARONET BASEMAN BASEMEN BASMATI BASSETS BASSIST BASSOON BASTION BATCHED BATHMAT BATSMAN BATSMEN
BATTENS BATTIER BEACHED BEADIER BEANBAG BEANIES BEARDED BEARISH BEASTIE BECALMS BEDHEAD BEDPANS
BEDPOST BEDROLL BEDROOM BEDSIDE BEDSITS BEDSORE BEECHEN BEELINE BEEPERS BEGONIA BEGRIME BEHEADS
BEHESTS BEHOLDS BELABOR BELLHOP BELLIED BELLIES BEMOANS BENCHED BENDERS BENDIER BERTHED BESEECH
BESIEGE BESTIAL BESTIES BESTING BESTIRS BETIDED BETIDES BETROTH BETTERS BIGGIES BIGHEAD BIGHORN
BIGNESS BIGOTED BILLETS BILLION BINGING BINNING BIOMASS BIONICS BIOPICS BIPEDAL BIPLANE BIPOLAR
BIRDERS BIRDIES BIRDING BIRTHED BISECTS BISHOPS BITMAPS BITTERN BITTIER BLASTER BLATANT BLATHER
BLEMISH BLENDER BLETHER BLIPPED BLITHER BLOATER BLOBBED BLOGGED BLOGGER BLONDER BLOOMER BLOOPER
BLOTTER BOARDER BOASTER BOATING BOATMAN BOATMEN BOBBERS BOBBINS BOBBLED BOBBLES BOBSLED BOBTAIL
BODEGAS BODICES BOGGIER BOGGING BOGGLED BOGGLES BOLEROS BOLLARD BOLOGNA BOLSTER BOMBARD BOMBAST
BOMBERS BONBONS BONIEST BONSAIS BOOGIED BOOGIES BOOHOOS BOOMERS BOONIES BOORISH BOOSTER BOOTEES
BOOTIES BOOTLEG BOREDOM BORSCHT BOSSIER BOTANIC BOTCHED BOTCHES BOTTLER BRACERS BRAILLE BRAINED
BRAMBLE BRASHER BRASSES BREADED BREADTH BREEDER BRIDALS BRIDLED BRIGADE BRIGAND BRINDLE BRINING
BRIOCHE BRISTLE BROADEN BROCADE BROILER BROMIDE BRONCHI CABANAS CABARET CABBAGE CABBIES CABINET
CABOOSE CACHING CADDIED CADENCE CADGING CAIMANS CALCITE CALDERA CALDRON CALIBER CALIBRE CALIPER
CALORIC CALORIE CAMBERS CAMBRIC CAMPHOR CANAPES CANASTA CANCANS CANCERS CANDIED CANDIES CANNIER
CANNING CANNOLI CANTATA CANTEEN CANTONS CANTORS CAPABLE CAPERED CAPITOL CAPRICE CAPSTAN CAPTION
CARAMEL CARBIDE CARBINE CARCASS CARDIAC CARDING CAREENS CARGOES CARLOAD CARNAGE CAROLED CAROLER
CAROMED CARPELS CARPING CARPOOL CARPORT CARRELS CARRIER CARRION CASCADE CASHIER CASTORS CATALOG
CATARRH CATBIRD CATCALL CATCHER CATERER CATHODE CATIONS CATMINT CATNAPS CATTAIL CATTIER CEILIDH
CEILING CELESTA CELLIST CENSERS CENTIME CENTRED CERAMIC CESSPIT CHAIRED CHAISES CHALICE CHAMBER
CHAMOIS CHAMPED CHANCED CHANCEL CHANCER CHANGER CHANTER CHAOTIC CHAPATI CHAPLET CHARADE CHARGER
CHARMER CHASSIS CHASTEN CHATTEL CHATTER CHEAPEN CHEAPIE CHEATER CHEDDAR CHEERIO CHEESED CHEMISE
CHEMIST CHERISH CHICANE CHICEST CHIGNON CHILIES CHILLER CHIMERA CHINNED CHIPPER CHOLERA CHOPPER
CHORALE CHORALS CHROMED CHROMES CHRONIC CICADAS CINCHED CINCHES CIRCLET CISTERN CITRONS CLAMBER
CLAMMED CLAMORS CLAPPER CLARETS CLARION CLASSIC CLATTER CLEMENT CLICHED CLICHES CLIMBER CLIPPER
CLOBBER CLOCHES CLOMPED CLOPPED CLOSERS COARSEN COARSER COASTAL COBBLED COBBLER COBBLES COCHLEA
CODDLED CODDLES CODICIL CODLING COHEIRS COHERED COHERES COHORTS COINAGE COLLAGE COLLATE COLLECT
COLLEGE COLLIDE COLLOID COLOGNE COLONEL COLOSSI COLTISH COMBINE COMICAL COMMAND COMMEND COMMITS
COMMODE COMMONS COMPACT COMPARE COMPELS COMPERE COMPETE COMPILE COMPOSE COMPOST COMPOTE COMRADE
CONCEAL CONCEDE CONCEIT CONCEPT CONCERN CONCHES CONCISE CONCOCT CONCORD CONDEMN CONDOLE CONDONE
CONGEAL CONGERS CONGEST CONICAL CONNECT CONNOTE CONSENT CONSIGN CONSIST CONSOLE CONSORT CONTACT
CONTAIN CONTEND CONTENT CONTEST CONTORT CONTROL COOLANT COOLISH COOPERS COOPING COOTIES COPILOT
COPPICE COPPING COPTERS CORACLE CORDAGE CORDIAL CORDING CORDITE CORNCOB CORNEAL CORNEAS CORNICE
CORNIER COROLLA CORONER CORONET CORRECT CORRODE CORSAGE CORSAIR COSIEST COSIGNS COSINES COSSETS
COSTARS COTERIE COTTERS CRABBED CRAMPON CRANIAL CRASHER CRASSER CRATING CREAMER CREATOR CRECHES
CREEPER CREMATE CRIBBED CRIMPER CRIMSON CRISPED CROCHET CRONIES CROONER CROPPER CROSSER DABBLER
DADDIES DAEMONS DAHLIAS DAILIES DAISIES DALLIED DALLIES DAMPERS DAMPING DAMSONS DANDIER DANDIES
DANDLED DANDLES DAPPLED DAPPLES DARLING DARTERS DASHERS DATASET DEACONS DEADENS DEADEST DEADPAN
DEARTHS DEBACLE DEBASED DEBASES DEBATER DEBITED DEBONED DEBONES DEBTORS DECAGON DECAMPS DECANTS
DECEASE DECEITS DECIBEL DECIMAL DECLAIM DECLARE DECLINE DECODED DECODER DECODES DECREED DECREES
DECRIED DECRIES DEEDING DEEPENS DEGRADE DEICERS DEICING DEIGNED DEITIES DELIGHT DELIMIT DEMEANS
DEMERIT DEMIGOD DEMISES DEMOING DEMONIC DEMOTED DEMOTES DENIERS DEPICTS DEPLETE DEPLORE DEPORTS
DEPOSED DEPOSES DEPOSIT DEPRESS DERAILS DERANGE DERBIES DERIDED DERIDES DESCALE DESCANT DESCEND
DESCENT DESISTS DESPISE DESPOIL DESPOTS DESTINE DETRACT DIAGRAM DIALECT DIALLED DIALOGS DIARIST
DIATOMS DIBBLES DICIEST DICTATE DICTION DIETERS DIGGERS DIGITAL DIGRAPH DIGRESS DILEMMA DIMMERS
DIMMEST DIMNESS DIMPLED DINETTE DINGBAT DINGIER DINGING DINNING DIOCESE DIPLOMA DIPOLES DIPPIER
DIRNDLS DIRTIED DIRTIER DIRTIES DISABLE DISARMS DISBAND DISCARD DISCERN DISCORD DISDAIN DISEASE
DISHPAN DISHRAG DISMISS DISPELS DISPOSE DISSECT DISSENT DISTEND DISTILL DISTILS DISTORT DITHERS
DITTIES DOCENTS DODDERS DODGERS DODGIER DOGCART DOGGIES DOGGONE DOGLEGS DOGSLED DOILIES DOLLIES
DOLLING DOLMENS DOLTISH DOMINOS DONATED DONATES DONATOR DOODADS DOODLER DOORMAN DOORMAT DOORMEN
DOPIEST DORMANT DORMERS DORMICE DOSAGES DOSSIER DOTTIER DRABBER DRACHMA DRAGNET DRAGOON DRAINER
DRASTIC DREDGER DREIDEL DRESSER DRIBBLE DRIBLET DRILLER DROLLER DROPLET DROPPER EAGLETS EARACHE
EARHOLE EARLDOM EARSHOT EARTHED EARTHEN EATABLE ECHELON ECHIDNA ECLIPSE EDAMAME EDGIEST EDGINGS
EDIBLES EDITION EERIEST EGGHEAD EGGNOGS EGOISTS EGOTISM EGOTIST EIGHTHS ELAPSED ELAPSES ELASTIC
ELATION ELECTOR ELEGANT ELEGIES ELIDING ELITISM ELITIST ELLIPSE EMANATE EMBALMS EMBARGO EMBRACE
EMBROIL EMENDED EMIGRES EMINENT EMIRATE EMITTER EMOTION EMPEROR EMPRESS EMPTIED EMPTIER EMPTIES
ENABLER ENAMELS ENAMORS ENCAMPS ENCASED ENCASES ENCHANT ENCLOSE ENCODER ENCORED ENCORES ENDEARS
ENDEMIC ENDGAME ENDINGS ENDLESS ENDMOST ENDNOTE ENEMIES ENGORGE ENGROSS ENHANCE ENLARGE ENNOBLE
ENROBED ENROBES ENROLLS ENSIGNS ENSNARE ENSNARL ENTAILS ENTENTE ENTHRAL ENTITLE ENTOMBS ENTRANT
ENTRAPS ENTREAT EPIGRAM EPILOGS EPISODE EPISTLE EPITAPH EPITHET EPITOME EPSILON ERMINES EROSION
ERRATIC ESCAPEE ESSENCE ETCHERS ETERNAL ETHANES ETHANOL ETHICAL GABBIER GABBLED GABBLES GADDING
GAGGLES GALLANT GALLEON GAMBLER GAMBOLS GAMEPAD GAMETES GAMIEST GANGING GANNETS GAOLERS GAOLING
GAPPING GARAGED GARBAGE GARBING GARNERS GARNISH GARRETS GASBAGS GASMANS GASSIER GASTRIC GELATIN
GELATOS GELDING GENDERS GENERAL GENERIC GENESES GENESIS GENETIC GENOMES GENTEEL GENTLED GENTLER
GENTLES GERMANE GHOSTED GIBBERS GIBBETS GIBBONS GIBLETS GIDDIER GIGABIT GIGGING GIGGLER GIMBALS
GIMLETS GINGHAM GINSENG GIRDLED GIRLISH GLACIAL GLADDEN GLADDER GLEANER GLIBBER GLIMMER GLIMPSE
GLORIED GLORIES GLOSSED GNARLED GNOMISH GOATEES GOBBLER GODDESS GODLESS GODLIER GODSEND GODSONS
GOGGLED GOITERS GOITRES GONDOLA GONGING GOODIES GOOIEST GOOPIER GOOSING GORIEST GOSLING GOSSIPS
GRABBER GRADERS GRAMMAR GRAMMES GRANDAD GRANDEE GRANGES GRANNIE GRANOLA GRAPHED GRAPHIC GRAPPLE
GRASSED GRATINS GREENED GREETER GREMLIN GRENADE GRIDDLE GRIMACE GRIMIER GRIMING GRIMMER GRINDER
GRIPPER GROMMET GROOMER GROSSED GROSSES GROTTOS HABITAT HADRONS HAGGARD HAGGLED HAGGLES HAIRDOS
HAIRIER HAIRNET HAIRPIN HALBERD HALOGEN HALOING HAMMIER HAMMING HANDBAG HANDCAR HANDIER HANDLER
HANDSET HANGMAN HANGMEN HAPLESS HARDHAT HARDTOP HARICOT HARPIST HARPOON HARRIED HARRIER HARRIES
HASHTAG HASSLED HASSLES HASTIER HATBAND HATCHET HATLESS HATPINS HATTERS HEADIER HEADMAN HEADMEN
HEADSET HEARERS HEARSES HEARTEN HEATHER HECTARE HECTORS HEIRESS HELICAL HELIPAD HELLION HELLISH
HELMING HEMLINE HERBAGE HERBALS HERDERS HERETIC HERNIAS HEROICS HEROINE HEROISM HILLIER HILLTOP
HIPBONE HIPPEST HIPPIES HIPSTER HITCHER HOAGIES HOARDER HOARIER HOBBIES HOBBITS HOBNOBS HOLDALL
HOLIEST HOLLERS HOLLIES HOLSTER HOMAGES HOMBRES HOMERED HOMIEST HOMINID HONOREE HOODIES HOODING
HOOPING HORMONE HORNING HORSIER HORSING HOSPICE HOSTESS HOSTILE HOSTLER HOTBEDS HOTDOGS HOTHEAD
HOTLINE HOTNESS HOTPOTS HOTSHOT HOTSPOT ICEBERG ICEBOAT ICECAPS ICINESS IDIOTIC IDOLISE IGNITER
IGNOBLE ILLEGAL ILLICIT ILLNESS IMAGING IMBIBED IMBIBES IMITATE IMMENSE IMMERSE IMMORAL IMPALAS
IMPALED IMPALES IMPASSE IMPEACH IMPEDED IMPEDES IMPERIL IMPINGE IMPLANT IMPLIED IMPLIES IMPLODE
IMPLORE IMPRESS IMPRINT INBOARD INCISED INCISES INCISOR INCLINE INDICES INDICTS INDIGOS INDOORS
INERTIA INGRAIN INGRATE INGRESS INHABIT INHALER INHERIT INHIBIT INITIAL INNARDS INROADS INSEAMS
INSHORE INSIDER INSIGHT INSIPID INSPECT INSTALS INSTANT INSTATE INSTILL INSTILS INTEGER INTENTS
INTERIM INTONED INTONES IODISED IONISED IONISES IRONIES ISOBARS ISOLATE ISOMERS ISOTOPE ITALICS
ITCHIER ITEMISE ITERATE LABELER LABORER LACIEST LACTATE LACTOSE LADDIES LAGGARD LAMBAST LAMBDAS
LAMBING LAMMING LAMPLIT LAMPOON LANCERS LANCETS LANCING LANOLIN LAPDOGS LARDING LARGESS LARGISH
LARIATS LASAGNA LASAGNE LASSIES LASSOED LASSOES LATTICE LEASHED LEATHER LECTERN LEECHED LEERIER
LEGATOS LEGGIER LEGGING LEGHORN LEGIBLE LEGLESS LEGROOM LEMMING LENIENT LENTILS LEONINE LEOTARD
LESIONS LESSEES LESSORS LIAISED LIAISES LIAISON LIBELED LIBERAL LICENCE LIDLESS LIGHTEN LILTING
LIMBERS LIMEADE LIMITER LIMNING LINEAGE LINEMAN LINEMEN LININGS LINNETS LINSEED LINTELS LIONISE
LIPREAD LISSOME LITCHIS LITERAL LOAMIER LOANERS LOBBIED LOBBIES LOCATOR LOGGERS LOGICAL LOLLIES
LONGISH LOOPIER LORDING LORISES LORRIES MACABRE MACADAM MACARON MACHETE MACRAME MADAMES MADDENS
MADDEST MADNESS MAESTRI MAESTRO MAGENTA MAGICAL MAGNATE MAIDENS MAILBAG MAILERS MAILMAN MAILMEN
MALAISE MALARIA MALIGNS MALLARD MALTIER MALTING MAMMOTH MANACLE MANATEE MANDALA MANDATE MANGIER
MANHOLE MANHOOD MANLIER MANMADE MANNISH MANSARD MANTRAS MARACAS MARBLED MARCHER MARIMBA MARINER
MARLINS MARMOTS MAROONS MARSHAL MARTIAL MARTINI MASCARA MASHERS MASSAGE MASSING MATADOR MATINEE
MATTING MEALIER MEANIES MEASLES MEATIER MEDALED MEDDLER MEDIANS MEDIATE MEDICAL MEGABIT MEGATON
MELANGE MELDING MELODIC MEMENTO MENIALS MENORAH MENTHOL MERCIES MERINOS MERMAID MERRIER MESSIAH
MESSIER METERED METHANE METRICS MICROBE MICRONS MIDDENS MIDLAND MIDLINE MIDMOST MIDSHIP MIDTERM
MIGRANT MIGRATE MILEAGE MILITIA MILLION MIMETIC MIMOSAS MINARET MINDSET MINIBAR MINIMAL MINORED
MINTIER MIRACLE MISCAST MISDEAL MISDEED MISDIAL MISHAPS MISHEAR MISLAID MISNAME MISREAD MISSILE
MISSION MISSTEP MISTERS MISTIER MISTIME MISTRAL MITERED MITOSIS MITRING MOANERS MOBSTER MODDING
MODELER MOLDERS MOLDIER MOMMIES MONGERS MONOCLE MONOLOG MONOMER MONSOON MONTAGE MOOCHER MOODIER
MOONING MOONLIT MOORHEN MOOTING MOPIEST MOPPETS MORAINE MOREISH MORTISE MOSHING MOSSIER MOTORED
MOTTLED MOTTLES NACELLE NAMABLE NAMETAG NANNIES NAPPIES NASCENT NASTIER NATTERS NATTIER NEATENS
NEEDIER NEEDLED NEGLECT NEMESES NEMESIS NERDIER NETBALL NETTLED NIBBLER NIGHTIE NIMBLER NINNIES
NIPPERS NIPPIER NOBBLED NOBBLES NOISIER NOMADIC NOMINAL NOMINEE NONAGON NONCASH NONSLIP NONSTOP
NOODLED NOSEBAG NOSHING NOSIEST NOTABLE NOTATED NOTATES NOTELET NOTEPAD NOTHING OARSMAN OARSMEN
OATMEAL OBLONGS OBOISTS OBSCENE OCARINA OCEANIC OCTANES ODDBALL ODDMENT ODDNESS OILCANS OILIEST
OILSEED OMICRON ONBOARD ONENESS ONETIME ONGOING ONSHORE ONSTAGE OPALINE OPERAND OPIATES OPINING
OPINION OPPRESS OPTICAL OPTIMAL ORATING ORBITAL ORBITER ORDINAL OREGANO ORGANIC ORIGAMI OSMOSIS
OSSICLE OSTRICH OTTOMAN PADDIES PADDLER PAELLAS PAGEANT PALADIN PALLING PALMIST PALMTOP PALPATE
PALSIES PANACEA PANELED PANINIS PANPIPE PAPERED PARABLE PARAGON PARAPET PARASOL PARBOIL PARIAHS
PAROLED PAROLEE PAROLES PARRIED PARRIES PARRING PARSECS PARSERS PARTIED PASSAGE PASSELS PASSERS
PASSION PASTIER PATELLA PATINAS PATRIOT PATSIES PATTIES PEAHENS PEATIER PEBBLED PEDALOS PEDANTS
PEDDLER PEDICAB PEDLARS PEEPERS PEERAGE PEERESS PELAGIC PELMETS PENANCE PENDENT PENDING PENNANT
PENSION PEONIES PEOPLED PEPPIER PEPPING PEPTIDE PERCENT PERIDOT PERIGEE PERMING PERSONA PERTAIN
PERTEST PETALED PETIOLE PETTIER PETTISH PHARAOH PHILTER PHISHED PHISHES PHOBIAS PHONEME PHONICS
PHONIER PHONIES PHOTONS PHRASAL PHRASED PIANIST PICCOLO PIEBALD PIETIES PIGGIES PIGGING PIGGISH
PIGMENT PIGPENS PIGTAIL PILLAGE PILLION PIMENTO PIMPLED PINATAS PINBALL PINHOLE PINIONS PINNATE
PIONEER PIPETTE PIPPINS PIRANHA PIRATED PISTILS PITHIER PLACARD PLACATE PLACEBO PLAITED PLANERS
PLANING PLANNER PLATENS PLATOON PLECTRA PLIABLE PLODDER PLOTTER POACHER PODCAST PODDING POETESS
POLECAT POLEMIC POLENTA POLITER POLITIC POMELOS POMPOMS PONGING PONTOON POOCHES POPCORN POPPERS
POPPETS POPPIES PORCINE PORTAGE PORTEND PORTENT PORTICO POSITED POSTAGE POSTBAG POSTERN POSTMAN
POSTMEN POTHOLE POTPIES POTTIER POTTIES PRAIRIE PRALINE PRATTLE PRECAST PRECEDE PRECEPT PRECISE
PREDATE PREDICT PREEMPT PREHEAT PRELATE PRELOAD PREMADE PREMIER PREMISE PREPAID PREPLAN PREPPED
PREPPIE PRESAGE PRESALE PRESIDE PRESORT PRESSER PRETEEN PRETEST PRICIER PRIDING PRIMMER PRIMPED
PRISING PROBATE PROCEED PROCESS PROCTOR PROGRAM PROLOGS PROLONG PROPANE PROPELS PROPHET PROPOSE
PROSAIC PROTEAN PROTEGE PSALTER RABBLES RACCOON RACIEST RACISTS RADIALS RADIANS RADIANT RADIATE
RADICAL RADIOED RAGBAGS RAGGING RAGLANS RAGTIME RAILCAR RAIMENT RAINIER RALLIED RALLIES RAMBLER
RAMPAGE RAMPANT RAMPART RAMPING RAMRODS RANCHED RANCHER RANGIER RAPPELS RAPPORT RAREBIT RASHERS
RASHEST RASPIER RATCHET RATINGS RATTANS RATTIER RATTING RATTLER REACTOR READIED READIER READIES
READMIT REAGENT REALIGN REALISE REALISM REALIST REAMERS REAMING REARMED REBATED REBINDS REBIRTH
REBOOTS REBRAND RECANTS RECASTS RECEIPT RECITAL RECITER RECLAIM RECLINE RECODED RECODES RECOLOR
REDACTS REDBIRD REDCOAT REDDENS REDDEST REDDISH REDHEAD REDNESS REEDBED REEDIER REELECT REENACT
REENTER REGAINS REGALED REGALES REGALIA REGATTA REGENTS REGIMEN REGIMES REGRADE REGRESS REHEARD
REHEARS REHEATS REHIRED REHIRES REHOMED REHOMES RELAPSE RELEARN RELIANT RELIGHT REMANDS REMATCH
REMNANT REMODEL REMOLDS REMORAS REMORSE REMOTER RENEGED RENEGES REORDER REPAINT REPASTS REPLANT
REPLETE REPLICA REPOSTS REPRESS REPRICE REPRINT REPRISE REREADS RESALES RESCALE RESCIND RESCORE
RESEALS RESEATS RESEEDS RESELLS RESENDS RESHAPE RESHOOT RESOLED RESOLES RESPIRE RESPOND RESTATE
RETAILS RETEACH RETESTS RETINAL RETIREE RETITLE RETOOLS RETRACE RETRACT RETRAIN RETREAD RETRIAL
RETRIED RETRIES RIBCAGE RICOTTA RIDABLE RIDDLED RIGGERS RIGHTED RIMLESS RINGLET RIOTERS RIPCORD
RIPOSTE RIPPERS RIPTIDE RISOTTO RISSOLE ROADBED ROADIES ROADMAP ROAMERS ROBOTIC ROMAINE ROMANCE
ROMPERS ROOMERS ROOMIER ROOMIES ROOMING ROPIEST ROSEATE ROSEBED ROSEHIP ROSETTE ROSIEST ROSINED
ROTATOR ROTTERS SACHETS SADDENS SADDLER SALAAMS SALABLE SALIENT SALLIED SALLIES SALTIER SALTINE
SAMOSAS SAMPANS SAMPLER SANDBAG SANDBAR SANDIER SANDLOT SANDMAN SANDMEN SANDPIT SAPIENT SAPLING
SAPPIER SARCASM SARONGS SASHIMI SASSIER SCABBED SCALARS SCALENE SCALIER SCALPED SCALPEL SCALPER
SCAMMER SCANDAL SCANNER SCANTER SCARABS SCARIER SCARLET SCEPTER SCEPTIC SCEPTRE SCHEMAS SCHEMER
SCHISMS SCHOLAR SCISSOR SCONCES SCOPING SCREECH SCREEDS SCRIBED SCRIMPS SEABEDS SEABIRD SEALANT
SEALERS SEAMIER SEANCES SEAPORT SECANTS SECEDED SECEDES SECRETE SECTION SEDATED SEDATES SEEDBED
SEEDERS SEEDIER SEEDPOD SEGMENT SEISMIC SEMINAR SENORAS SERAPES SERAPHS SERRATE SESSION SETTEES
SHADIER SHALLOT SHAMBLE SHAMMED SHAMPOO SHAPERS SHARERS SHEARER SHEATHE SHEATHS SHEERED SHEERER
SHEETED SHELLAC SHERBET SHILLED SHIMMED SHIMMER SHINDIG SHINERS SHINIER SHINNED SHIPPER SHOALED
SHOEING SHOOING SHOPPER SHORTED SHORTIE SHRILLS SIDEARM SIDEBAR SIDECAR SIDEMAN SIDINGS SIERRAS
SIGNAGE SIGNERS SIGNETS SILICON SILTIER SILTING SIMIANS SIMILAR SIMILES SIMPERS SINCERE SINGLET
SINLESS SIPHONS SIRLOIN SLALOMS SLAMMER SLANDER SLASHER SLATHER SLATTED SLEDDED SLEDDER SLEDGED
SLEETED SLEIGHS SLEIGHT SLENDER SLICERS SLIGHTS SLIMIER SLIMMED SLOBBER SMARTED SMASHER SMELTER
SMIDGEN SMIDGES SMOLDER SNAPPER SNIDEST SNIPPET SNOOPER SNORERS SNORTER SOAPIER SOBERED SOCIALS
SOGGIER SOIREES SOLACES SOLICIT SOLOING SOLOIST SOMEONE SOOTHER SOOTIER SOPHIST SOPPIER SOPPING
SOPRANO SORBETS SORRIER SORTIES SPACERS SPAMMER SPANGLE SPATIAL SPATTER SPECIAL SPECIES SPECTER
SPECTRA SPECTRE SPEEDED SPEEDER SPELLER SPHERES SPICIER SPINDLE SPINETS SPITTLE SPLODGE SPLOTCH
SPOILER SPONSOR SPOOLED SPOTLIT SPOTTER SPRIEST STABLED STABLER STALING STAMINA STARDOM STARLIT
STELLAR STEPDAD STEPMOM STEPSON STIGMAS STILLER STILTED STINTED STIPPLE STIRRER STOICAL STOMPER
STONIER STOOGES STOPGAP STOPPER STORIED STROBED STROBES TABARDS TABBIES TABBING TABLOID TACTICS
TACTILE TADPOLE TAGGERS TAGINES TAGLINE TALLIED TALLIES TAMABLE TAMALES TAMARIN TANAGER TANGELO
TANGENT TANGIER TANGOED TANGOES TANGRAM TANNERS TANNINS TAPIOCA TARDIER TARNISH TARPONS TARRIED
TARRIES TARTLET TATAMIS TATTERS TATTIER TATTING TATTLED TATTLER TATTLES TATTOOS TEABAGS TEARIER
TEAROOM TEASELS TEASHOP TECHIES TEDDIES TEENAGE TEENIER TEEPEES TEETHER TELLIES TEMPERA TEMPING
TENABLE TENDERS TENDRIL TENNERS TENPINS TENSILE TENSION TENSORS TERABIT TERMINI TERRINE TESTIER
THEOREM THEREIN THEREON THERETO THERMOS THIMBLE THINNED THITHER THORNED THRONGS TIDBITS TIDIEST
TIDINGS TIEPINS TIGRESS TILLAGE TIMBREL TIMBRES TIMINGS TIMPANI TINNIER TIPPERS TIPSIER TIPSTER
TIPTOED TIPTOES TIPTOPS TITBITS TITHING TOADIED TOADIES TOASTIE TOECAPS TOEHOLD TOENAIL TOGGING
TOGGLED TOMBOLA TOMTITS TONNAGE TOOLBAR TOOLING TOOLTIP TOOTHED TOOTLED TOOTLES TOPCOAT TOPICAL
TOPMOST TOPPERS TOPSAIL TOPSIDE TOPSOIL TOPSPIN TORNADO TORPEDO TORSION TOSTADA TOTEMIC TOTTING
TRACERS TRAIPSE TRANCHE TRANSIT TRANSOM TRAPPER TREACLE TREADLE TREASON TREBLED TREETOP TRELLIS
TREMOLO TRIAGED TRIAGES TRIALED TRICEPS TRICORN TRIGGER TRIPLET TRIPPER TRIREME TRITEST TROCHEE
TRODDEN TROOPER TSARINA TSETSES

ABANDONS ABASHING ABBESSES ABDICATE ABDOMENS ABETTING ABHORRED ABNORMAL ABRASION ABRIDGED ABRIDGES
ABSCONDS ABSENCES ABSENTEE ABSINTHE ABSORBED ABSTAINS ABSTRACT ACADEMIC ACCEDING ACCENTED ACCIDENT
ACCLAIMS ACCOLADE ACCORDED ACCOSTED ACCREDIT ACETATES ACROBATS ADAPTERS ADAPTORS ADDICTED ADDITION
ADENOIDS ADHERENT ADHERING ADHESION ADMIRALS ADMIRERS ADMIRING ADMONISH ADOPTION ADORABLE AERATING
AEROBICS AEROSOLS AGENCIES AGITATED AGITATES AGITATOR AGLITTER AGNOSTIC AGONISED AGONISES AILERONS
AILMENTS AIRBASES AIRBORNE AIRDROPS AIRHEADS AIRLINER AIRPLANE AIRPORTS AIRSHIPS AIRSPACE AIRSPEED
AIRSTRIP AIRTIGHT ALCOHOLS ALDERMAN ALDERMEN ALIASING ALIBIING ALIENATE ALIGHTED ALLEGING ALLERGEN
ALLERGIC ALLIANCE ALLOCATE ALLOTTED ALMANACS ALPHABET AMBITION AMENABLE AMICABLE AMMETERS AMNESIAC
AMORTISE AMPHORAS ANAGRAMS ANARCHIC ANCESTOR ANCIENTS ANDROIDS ANECDOTE ANEMONES ANGRIEST ANIMATED
ANIMATES ANIMATOR ANNEALED ANNOTATE ANOINTED ANTACIDS ANTEDATE ANTELOPE ANTENNAE ANTENNAS ANTERIOR
ANTIDOTE ANTIGENS ANTIHERO ANTLERED ANTSIEST APOSTLES APPALLED APPARENT APPEASED APPEASES APPETITE
APPOINTS APPRAISE APPRISED APPRISES APPROACH ARBITERS ARBORIST ARMBANDS ARMCHAIR ARMHOLES ARMLOADS
ARMORIES ARMORING ARMRESTS AROMATIC ARRAIGNS ARRANGED ARRANGES ARRESTER ARROGANT ARSENALS ARSONIST
ARTERIAL ARTERIES ARTICLES ARTISANS ARTISTIC ASBESTOS ASCRIBED ASCRIBES ASPIRANT ASPIRATE ASPIRING
ASPIRINS ASSAILED ASSASSIN ASSEMBLE ASSENTED ASSESSOR ASSORTED ASTEROID ASTONISH ATHEISTS ATHLETES
ATHLETIC ATTEMPTS ATTENDEE ATTESTED ATTIRING ATTRACTS BACTERIA BADGERED BADLANDS BAGGIEST BALANCED
BALANCER BALANCES BALDNESS BALLGAME BALLISTA BALLOONS BALLOTED BALLROOM BALMIEST BALSAMIC BANDAGED
BANDAGES BANDANAS BANDANNA BANDMATE BANISHED BANISHES BANISTER BANSHEES BANTERED BAPTISED BAPTISES
BAPTISMS BARBARIC BARBELLS BARBERED BARCODES BARENESS BARGAINS BARGEMAN BARGEMEN BARITONE BARMAIDS
BARMIEST BARNACLE BARONESS BARONETS BARONIAL BARRAGED BARRELED BARRETTE BARSTOOL BASEBALL BASELESS
BASELINE BASEMENT BASILICA BASSINET BASSISTS BASSOONS BASTIONS BATCHING BATHMATS BATHROBE BATHROOM
BATHTIME BATTENED BATTIEST BEACHING BEADIEST BEADINGS BEANBAGS BEANPOLE BEARABLE BEARDING BEARINGS
BEASTIES BEATABLE BEATINGS BECALMED BEDPOSTS BEDROLLS BEDROOMS BEDSHEET BEDSIDES BEDSORES BEDSTEAD
BEELINES BEETROOT BEGINNER BEGONIAS BEGOTTEN BEHEADED BEHEMOTH BEHOLDEN BEHOLDER BELABORS BELITTLE
BELLHOPS BEMOANED BENCHING BENDIEST BERTHING BESIEGED BESIEGES BESMIRCH BESOTTED BESTRIDE BETIDING
BETROTHS BETTERED BIATHLON BIENNIAL BIGHORNS BILLETED BILLIONS BINARIES BINDINGS BINGEING BINOMIAL
BIOLOGIC BIOPSIES BIPLANES BIRDBATH BIRDCAGE BIRDSEED BIRDSONG BIRTHING BISCOTTI BISECTED BISECTOR
BITTERER BITTERNS BITTIEST BLANCHED BLANCHES BLASTERS BLATHERS BLEARIER BLENDERS BLINDERS BLIPPING
BLITHEST BLOBBING BLOGGERS BLOGGING BLONDEST BLOODIED BLOODIER BLOODIES BLOOMERS BLOOPERS BLOTCHED
BLOTCHES BLOTTERS BOARDERS BOASTERS BOATLOAD BOBBLING BOBSLEDS BOBTAILS BODILESS BOGGIEST BOGGLING
BOHEMIAN BOLDNESS BOLLARDS BOLSTERS BOMBARDS BONEHEAD BONELESS BOOHOOED BOOSTERS BOOTLACE BOOTLEGS
BOOTLESS BOREHOLE BOSSIEST BOTANIST BOTCHING BOTTLERS BOTTOMED BRACELET BRAGGART BRAINIAC BRAINIER
BRAINING BRAMBLES BRANDIES BRANDISH BRASHEST BRASSIER BRATTIER BREACHED BREADBIN BREADING BREADTHS
BREATHER BREECHES BREEDERS BRETHREN BRIDLING BRIGADES BRIGANDS BRIGHTEN BRINDLED BRIOCHES BRISTLED
BRISTLES BRITCHES BROACHED BROADENS BROCADES BROCCOLI BROILERS BROMANCE BROMIDES BROODIER CABARETS
CABBAGES CABINETS CABOOSES CADENCES CALABASH CALAMARI CALDERAS CALDRONS CALENDAR CALIBERS CALIBRES
CALICOES CALIPERS CALLIPER CALMNESS CALORIES CAMELLIA CAMISOLE CAMPAIGN CAMPSITE CANARIES CANISTER
CANNIBAL CANNIEST CANOEING CANOEIST CANOPIES CANTATAS CANTEENS CANTERED CANTICLE CAPERING CAPITOLS
CAPRICES CAPSTANS CAPSTONE CAPTIONS CARAMELS CARAPACE CARBINES CARDAMOM CARDIGAN CARDINAL CAREENED
CAREERED CARELESS CARESSED CARESSES CARILLON CARLOADS CAROLERS CAROLING CAROLLED CAROLLER CAROMING
CAROTENE CARPETED CARPOOLS CARPORTS CARRIAGE CARRIERS CARTLOAD CASCADED CASCADES CASHIERS CASHLESS
CASHMERE CASSETTE CASTANET CATACOMB CATALOGS CATARACT CATBIRDS CATCALLS CATCHALL CATCHERS CATCHIER
CATERERS CATHODES CATTAILS CATTIEST CEILIDHS CEILINGS CELESTAS CELIBATE CELLISTS CELLMATE CEMENTED
CENTIMES CENTRING CERAMICS CEREBRAL CESAREAN CESSPITS CESSPOOL CETACEAN CHAIRING CHAIRMAN CHAIRMEN
CHALICES CHAMBERS CHAMPING CHAMPION CHANCELS CHANCERS CHANCIER CHANCING CHANDLER CHANGERS CHANTERS
CHAPATIS CHAPERON CHAPLAIN CHAPLETS CHARADES CHARCOAL CHARGERS CHARISMA CHARMERS CHASTENS CHASTISE
CHATROOM CHATTELS CHATTERS CHATTIER CHEAPENS CHEAPIES CHEATERS CHEERIER CHEERIOS CHEESIER CHEMICAL
CHEMISES CHEMISTS CHERRIES CHESSMAN CHESSMEN CHICANES CHIGNONS CHILDISH CHILLERS CHILLIER CHILLIES
CHIMERAS CHINNING CHIPOTLE CHIPPERS CHIRPIER CHISELED CHITCHAT CHLORIDE CHLORINE CHOOSIER CHOPPERS
CHOPPIER CHORALES CHRISTEN CHROMING CIABATTA CILANTRO CINCHING CINNAMON CIRCLETS CISTERNS CITATION
CLAIMANT CLAMBERS CLAMMIER CLAMMING CLAMORED CLANSMAN CLANSMEN CLAPPERS CLARINET CLARIONS CLASSICS
CLASSIER CLATTERS CLEANSER CLEMATIS CLERICAL CLIMATIC CLIMBERS CLINCHER CLINGIER CLINICAL CLIPPERS
CLOBBERS CLOISTER CLOMPING CLOPPING CLOSABLE CLOSETED CLOTHIER COACHMAN COACHMEN COALESCE COALMINE
COARSENS COARSEST COATINGS COATLESS COBBLERS COBBLING COCOONED CODDLING CODICILS COGITATE COHERENT
COHERING COHESION COINCIDE COLANDER COLDNESS COLLAGED COLLAGEN COLLAGES COLLAPSE COLLARED COLLATED
COLLATES COLLECTS COLLEGES COLLIDED COLLIDES COLLOIDS COLOGNES COLONELS COLONIAL COLONIES COLONISE
COLONIST COLORANT COLORIST COLOSSAL COMATOSE COMBATED COMBINED COMBINES COMEDIAN COMEDIES COMELIER
COMMANDO COMMANDS COMMENCE COMMENDS COMMERCE COMMODES COMMONER COMPACTS COMPADRE COMPARED COMPARES
COMPERES COMPETED COMPETES COMPILED COMPILER COMPILES COMPLAIN COMPLETE COMPLIED COMPLIES COMPOSED
COMPOSER COMPOSES COMPOSTS COMPOTES COMPRESS COMPRISE COMRADES CONCEALS CONCEDED CONCEDES CONCEITS
CONCEPTS CONCERNS CONCERTO CONCOCTS CONCRETE CONDEMNS CONDENSE CONDONED CONDONES CONGEALS CONGESTS
CONGRESS CONNECTS CONNOTED CONNOTES CONSENTS CONSIDER CONSIGNS CONSISTS CONSOLED CONSOLES CONSORTS
CONSPIRE CONSTANT CONTACTS CONTAINS CONTEMPT CONTENDS CONTENTS CONTESTS CONTORTS CONTRACT CONTRAST
CONTRITE CONTROLS COOLANTS COOLNESS COPILOTS COPPICES CORACLES CORDIALS CORDLESS CORDONED CORNBALL
CORNCOBS CORNCRIB CORNICES CORNIEST CORNMEAL COROLLAS CORONERS CORONETS CORPORAL CORRECTS CORRIDOR
CORRODED CORRODES CORSAGES CORSAIRS CORTISOL COSECANT COSIGNED COSIGNER COSMETIC COSSETED COSTLIER
COTERIES COTTAGER CRABBIER CRABBING CRABMEAT CRAGGIER CRAMPONS CRANNIES CRASHERS CRASSEST CREAMERS
CREAMIER CREATION CREATORS CREDENCE CREDIBLE CREDITOR CREEPERS CREEPIER CREMATED CREMATES CRESCENT
CRIBBING CRIMINAL CRISPERS CRISPIER CRISPING CRITERIA CRITICAL CROCHETS CROONERS CROPPERS CROSSBAR
CROSSEST CROSTINI CROTCHET DABBLERS DAINTIER DAMPENER DAMPNESS DANDIEST DANDLING DAPPLING DARLINGS
DARNDEST DATABASE DATASETS DATELINE DEADBOLT DEADENED DEADHEAD DEADLIER DEADLINE DEALINGS DEARNESS
DEATHBED DEBACLES DEBARRED DEBASING DEBATERS DEBITING DEBONAIR DEBONING DECADENT DECAGONS DECAMPED
DECANTED DECANTER DECEASED DECEASES DECIBELS DECIMALS DECIMATE DECIPHER DECISION DECLAIMS DECLARED
DECLARES DECLINED DECLINES DECODERS DECODING DECORATE DECREASE DECREPIT DEDICATE DEEPENED DEEPNESS
DEGRADED DEGRADES DEIGNING DELEGATE DELETION DELICATE DELIGHTS DELIMITS DEMEANED DEMENTED DEMENTIA
DEMERITS DEMIGODS DEMOCRAT DEMOLISH DEMONISE DEMOTING DEMOTION DENDRITE DEPICTED DEPLETED DEPLETES
DEPLORED DEPLORES DEPORTED DEPOSING DEPOSITS DERAILED DERANGED DERANGES DERELICT DERIDING DERISION
DESCALED DESCALER DESCALES DESCANTS DESCENDS DESCENTS DESCRIBE DESERTER DESIGNER DESISTED DESOLATE
DESPAIRS DESPISED DESPISES DESPOILS DESTINED DESTINES DETAINEE DETANGLE DETECTOR DETHRONE DETONATE
DETRACTS DIABETES DIABETIC DIABOLIC DIAGNOSE DIAGONAL DIAGRAMS DIALECTS DIALLING DIAMETER DIAPERED
DIARISTS DIARRHEA DIATRIBE DICTATED DICTATES DICTATOR DIDACTIC DIETETIC DIGESTER DIGRAPHS DILEMMAS
DILIGENT DIMINISH DIMPLING DINETTES DINGBATS DINGHIES DINGIEST DIOCESES DIPLOMAS DIPLOMAT DIPPIEST
DIRECTOR DIRTIEST DISABLED DISABLES DISAGREE DISARMED DISASTER DISBANDS DISCARDS DISCERNS DISCIPLE
DISCLAIM DISCLOSE DISCOLOR DISCORDS DISCREET DISCRETE DISDAINS DISEASED DISEASES DISGRACE DISHONOR
DISHPANS DISHRAGS DISLODGE DISORDER DISPATCH DISPENSE DISPERSE DISPIRIT DISPLACE DISPOSAL DISPOSED
DISPOSES DISSECTS DISSENTS DISTANCE DISTASTE DISTENDS DISTILLS DISTINCT DISTORTS DISTRACT DISTRESS
DISTRICT DITHERED DOCTORED DOCTRINE DODDERED DODGIEST DOGCARTS DOGMATIC DOGSLEDS DOLLOPED DOMESTIC
DOMICILE DOMINANT DOMINATE DOMINEER DOMINION DONATING DONATION DONATORS DOODLERS DOORBELL DOORMATS
DOORPOST DOORSTEP DOORSTOP DOPAMINE DOSSIERS DOTTIEST DRABBEST DRACHMAS DRAGNETS DRAGONET DRAGOONS
DRAGSTER DRAINAGE DRAINERS DRAMATIC DREAMIER DREARIER DREDGERS DREIDELS DRESSAGE DRESSERS DRESSIER
DRIBBLED DRIBBLER DRIBBLES DRILLERS DRIPPIER DROLLEST DROOPIER DROPLETS DROPPERS EARACHES EARHOLES
EARLDOMS EARLIEST EARNINGS EARPHONE EARPIECE EARTHIER EARTHING EASEMENT EASINESS EATABLES EATERIES
ECHELONS ECHIDNAS ECLECTIC ECLIPSED ECLIPSES ECONOMIC ECSTATIC EDITABLE EDITIONS EERINESS EGGHEADS
EGGPLANT EGGSHELL EGOTISTS EIGHTEEN EIGHTIES ELAPSING ELASTICS ELATIONS ELDRITCH ELECTION ELECTORS
ELECTRIC ELECTRON ELEGANCE ELEPHANT ELIGIBLE ELITISTS ELLIPSES ELLIPSIS ELLIPTIC ELONGATE EMANATED
EMANATES EMBALMED EMBEDDED EMBITTER EMBODIED EMBODIES EMBOLDEN EMBOSSED EMBOSSES EMBRACED EMBRACES
EMBROILS EMCEEING EMENDING EMERGENT EMIGRANT EMIGRATE EMINENCE EMIRATES EMISSION EMITTERS EMOTICON
EMOTIONS EMPATHIC EMPERORS EMPHASES EMPHASIS EMPHATIC EMPTIEST ENABLERS ENAMELED ENAMORED ENCAMPED
ENCASING ENCHANTS ENCIRCLE ENCLOSED ENCLOSES ENCODERS ENCORING ENCROACH ENDANGER ENDEARED ENDGAMES
ENDNOTES ENDPOINT ENERGIES ENERGISE ENGENDER ENGINEER ENGORGED ENGORGES ENHANCED ENHANCES ENLARGED
ENLARGES ENLISTEE ENMESHED ENMESHES ENMITIES ENNOBLED ENNOBLES ENRICHED ENRICHES ENROBING ENROLLED
ENROLLEE ENSCONCE ENSEMBLE ENSHRINE ENSNARED ENSNARES ENSNARLS ENTAILED ENTANGLE ENTHRALL ENTHRALS
ENTHRONE ENTITIES ENTITLED ENTITLES ENTOMBED ENTRAILS ENTRANCE ENTRANTS ENTREATS ENTRENCH EPIDEMIC
EPIGRAMS EPIGRAPH EPISODES EPISODIC EPISTLES EPITAPHS EPITHETS EPITOMES EROSIONS ESCALATE ESCAPADE
ESCAPEES ESCAPISM ESCAPIST ESCARGOT ESOTERIC ESPRESSO ESSENCES ESTIMATE ESTRANGE ESTROGEN ETCHINGS
ETHEREAL GABBIEST GABBLING GALACTIC GALLEONS GALLOPED GALOSHES GAMBLERS GAMBOLED GAMENESS GAMEPADS
GAMESTER GANGLAND GANGLIER GANGLING GANGRENE GANGSTER GANTRIES GARAGING GARDENER GARDENIA GARNERED
GARRISON GASLIGHT GASOLINE GASSIEST GATEPOST GATHERER GEARHEAD GELATINE GELATINS GELDINGS GEMSTONE
GENDERED GENERALS GENERATE GENERICS GENETICS GENTLEST GENTLING GEOCACHE GEOLOGIC GHOSTING GIANTESS
GIBBERED GIDDIEST GIGABITS GIGANTIC GIGGLERS GIGGLIER GINGERED GIRDLING GIRLHOOD GLADDENS GLADDEST
GLADNESS GLASSIER GLEANERS GLIBBEST GLIMMERS GLIMPSED GLIMPSES GLITCHED GLOAMING GLOOMIER GLOSSIER
GLOSSING GOALLESS GOALPOST GOATHERD GOBBLERS GODCHILD GODLIEST GODSENDS GOGGLING GOLDMINE GONDOLAS
GOODNESS GOOPIEST GOSLINGS GOSSAMER GOSSIPED GRABBERS GRADIENT GRAINIER GRAMMARS GRANDADS GRANDDAD
GRANDEES GRANDSON GRANNIES GRANOLAS GRAPHICS GRAPHING GRAPHITE GRAPPLED GRAPPLES GRASSIER GRASSING
GRATINGS GREASIER GREEDIER GREENING GREENISH GREETERS GREMLINS GRENADES GRIDDLES GRIDIRON GRIMACED
GRIMACES GRIMIEST GRIMMEST GRIMNESS GRINDERS GRIPPERS GRISLIER GRITTIER GROGGIER GROMMETS GROOMERS
GROSSING GROTTIER GROTTOES HABANERO HABITATS HACIENDA HAGGLING HAIRBALL HAIRBAND HAIRGRIP HAIRIEST
HAIRLESS HAIRLINE HAIRNETS HAIRPINS HALBERDS HALOGENS HAMMIEST HANDBAGS HANDBALL HANDBELL HANDBILL
HANDCARS HANDCART HANDGRIP HANDHELD HANDHOLD HANDICAP HANDIEST HANDLERS HANDMADE HANDMAID HANDRAIL
HANDSETS HANDSOME HANGINGS HANGNAIL HAPPIEST HARASSED HARASSES HARBORED HARDBALL HARDCORE HARDHATS
HARDIEST HARDLINE HARDNESS HARDSHIP HARDTOPS HARICOTS HARMLESS HARMONIC HARPISTS HARPOONS HARRIERS
HASHTAGS HASSLING HASTIEST HATBANDS HATCHETS HATSTAND HEADACHE HEADBAND HEADGEAR HEADIEST HEADINGS
HEADLAMP HEADLAND HEADLESS HEADLINE HEADLONG HEADREST HEADROOM HEADSETS HEARINGS HEARTENS HEARTIER
HEATHERS HECTARES HECTORED HEDGEHOG HEDONISM HEDONIST HEEDLESS HEIGHTEN HEIRLOOM HELIPADS HELIPORT
HELLIONS HELMETED HELMSMAN HELMSMEN HELPINGS HELPLESS HEMATITE HEMLINES HENCHMAN HENCHMEN HEPTAGON
HERALDED HERALDIC HERDSMAN HERDSMEN HERESIES HERETICS HERITAGE HEROINES HESITANT HESITATE HIGHBALL
HIGHBORN HIGHLAND HIGHNESS HILLIEST HILLSIDE HILLTOPS HINDMOST HIPBONES HIPSTERS HIRELING HISTORIC
HITCHERS HITHERTO HOARDERS HOARIEST HOGSHEAD HOLDALLS HOLDINGS HOLINESS HOLISTIC HOLLERED HOLOGRAM
HOLSTERS HOMEBRED HOMELAND HOMELESS HOMELIER HOMEMADE HOMERING HOMEROOM HOMILIES HOMINIDS HONOREES
HOPELESS HORMONAL HORMONES HORNBILL HORNLESS HORNPIPE HORRIBLE HORSEMAN HORSEMEN HORSIEST HOSPICES
HOSPITAL HOSTLERS HOTELIER HOTHEADS HOTLINES HOTPLATE HOTSHOTS HOTSPOTS ICEBERGS ICEBOATS IDEALISE
IDEALISM IDEALIST IDLENESS IDOLATER IDOLISED IDOLISES IGNITERS IGNITION IGNORANT IMBIBING IMITATED
IMITATES IMITATOR IMMERSED IMMERSES IMMINENT IMMOBILE IMMODEST IMMORTAL IMPACTED IMPALING IMPASSES
IMPEDING IMPELLED IMPERIAL IMPERILS IMPINGED IMPINGES IMPLANTS IMPLICIT IMPLODED IMPLODES IMPLORED
IMPLORES IMPOLITE IMPORTER IMPOSTER IMPOSTOR IMPRINTS IMPRISON IMPROPER INACTION INCENSED INCENSES
INCIDENT INCISING INCISION INCISORS INCLINED INCLINES INCOMING INCREASE INDECENT INDICATE INDICTED
INDIGENT INDIRECT INDOLENT INEDIBLE INERTIAL INGRAINS INGRATES INHABITS INHALANT INHALERS INHERENT
INHERITS INHIBITS INITIALS INITIATE INNOCENT INSCRIBE INSIDERS INSIGHTS INSIGNIA INSOLENT INSOMNIA
INSPECTS INSTANCE INSTANTS INSTATED INSTATES INSTILLS INSTINCT INTEGERS INTEGRAL INTERACT INTERCOM
INTEREST INTERIMS INTERIOR INTERNAL INTERNED INTERNET INTERRED INTIMATE INTONING INTRANET INTREPID
IONISING IRONCLAD IRONICAL IRRIGATE IRRITANT IRRITATE ISLANDER ISOLATED ISOLATES ISOTOPES ITCHIEST
ITEMISED ITEMISES ITERATED ITERATES LABELERS LABELLED LABORERS LACERATE LACROSSE LACTATED LACTATES
LADDERED LAGGARDS LAMBASTE LAMBASTS LAMENESS LAMINATE LAMPOONS LAMPPOST LANDINGS LANDLESS LANDLINE
LANDLORD LANDMASS LANDMINE LANDSLID LANDSLIP LARGESSE LASAGNAS LASAGNES LASSOING LATENESS LATTICES
LEANNESS LEASHING LEATHERS LECTERNS LEECHING LEERIEST LEGACIES LEGALESE LEGALISE LEGGIEST LEGGINGS
LEGHORNS LEMMINGS LEMONADE LENGTHEN LENIENCE LEOTARDS LETTERED LIAISING LIAISONS LIBATION LIBELING
LIBELLED LIBERALS LIBERATE LIBRETTO LICENCES LICENSED LICENSEE LICORICE LIGAMENT LIGHTENS LIGHTERS
LIMBERED LIMBLESS LIMEADES LIMITERS LINEAGES LINESMAN LINESMEN LINIMENT LIONISED LIONISES LIPREADS
LISTENER LISTINGS LISTLESS LITANIES LITERALS LITERATE LITIGANT LITIGATE LOAMIEST LOATHERS LOCALISE
LOCATION LOCATORS LODESTAR LODGINGS LOGICIAN LOGISTIC LOLLIPOP LONELIER LONESOME LONGBOAT LONGHAND
LONGHORN LONGINGS LONGSHIP LONGTIME LOOPHOLE LOOPIEST LOPSIDED LORDLIER LORDSHIP MACARONI MACARONS
MACAROON MACHETES MACHINED MADDENED MADRIGAL MAESTROS MAGICIAN MAGNATES MAGNESIA MAGNETIC MAGNOLIA
MAILBAGS MAILINGS MAILROOM MAINLAND MAINLINE MAINMAST MAINSAIL MAINTAIN MALADIES MALARIAL MALIGNED
MALLARDS MALTIEST MALTREAT MAMMOTHS MANACLED MANACLES MANATEES MANDALAS MANDARIN MANDATED MANDATES
MANDIBLE MANDOLIN MANDRILL MANGIEST MANHOLES MANLIEST MANSARDS MANTISES MANTISSA MAPPINGS MARATHON
MARBLING MARCHERS MARGINAL MARIGOLD MARIMBAS MARINADE MARINARA MARINATE MARINERS MARITIME MARMOSET
MAROONED MARRIAGE MARSHALS MARSHIER MARTINET MARTINIS MASCARAS MASSACRE MASSAGED MASSAGES MASTHEAD
MASTODON MATADORS MATERIAL MATERNAL MATINEES MATRICES MATTINGS MATTRESS MEALIEST MEALTIME MEANINGS
MEANNESS MEANTIME MEASLIER MEATBALL MEATIEST MEATLESS MECHANIC MEDALING MEDALIST MEDALLED MEDDLERS
MEDIATED MEDIATES MEDIATOR MEDICALS MEDICATE MEDICINE MEDIOCRE MEDITATE MEETINGS MEGABITS MEGALITH
MEGASTAR MEGATONS MELAMINE MELANGES MELANOMA MELODIES MEMENTOS MEMORIAL MEMORIES MEMORISE MENORAHS
MENTORED MERCHANT MERIDIAN MERMAIDS MERRIEST MESMERIC MESSAGED MESSIAHS MESSIEST METADATA METALLIC
METAPHOR METEORIC METERING METHANOL MICROBES MIDDLING MIDLANDS MIDNIGHT MIDPOINT MIDTERMS MIGHTIER
MIGRAINE MIGRANTS MIGRATED MIGRATES MILDNESS MILEAGES MILITANT MILITIAS MILLINER MILLIONS MILLPOND
MINARETS MINDLESS MINDSETS MINIBARS MINIMISE MINISTER MINORING MINSTREL MINTIEST MIRACLES MIRRORED
MISALIGN MISCASTS MISDEALT MISDEEDS MISERIES MISHEARD MISHEARS MISHMASH MISLABEL MISMATCH MISNAMED
MISNAMES MISNOMER MISPLACE MISPRINT MISREADS MISSILES MISSIONS MISSPELL MISSPELT MISSPEND MISSPENT
MISSTATE MISSTEPS MISTIEST MISTIMED MISTIMES MISTRALS MISTREAT MISTRESS MITERING MITIGATE MNEMONIC
MOBILISE MOBSTERS MOCCASIN MODELERS MODELLED MODELLER MODERATE MOLASSES MOLDIEST MOLDINGS MOLEHILL
MONASTIC MONETISE MONGOOSE MONOCLES MONOGRAM MONOLITH MONOLOGS MONOMERS MONORAIL MONOTONE MONSOONS
MONTAGES MOOCHERS MOODIEST MOONBEAM MOONLESS MOONRISE MOONSHOT MOORHENS MOORINGS MOORLAND MORAINES
MORALISE MORALIST MORASSES MORPHEME MORTGAGE MORTISES MOSSIEST MOTHBALL MOTHERED MOTIONED MOTORCAR
MOTORING MOTORIST MOTTLING NACELLES NAMELESS NAMETAGS NASTIEST NATIONAL NATTERED NATTIEST NEARNESS
NEARSIDE NEATENED NEATNESS NEEDIEST NEEDLESS NEEDLING NEGATION NEGLECTS NEIGHBOR NEMATODE NEONATAL
NERDIEST NETBALLS NETTLING NIBBLERS NICENESS NICETIES NICOTINE NIGHTCAP NIGHTIES NIHILISM NIHILIST
NIMBLEST NINEPINS NINETEEN NINETIES NIPPIEST NITROGEN NOBBLING NOBLEMAN NOBLEMEN NOISIEST NOMINATE
NOMINEES NONAGONS NONMETAL NONSENSE NOODLING NOONTIDE NOONTIME NORTHERN NOSEBAGS NOSINESS NOTABLES
NOTARIES NOTATING NOTATION NOTELETS NOTEPADS NOTHINGS NOTIONAL OBEDIENT OBLATION OBLIGATE OBSESSED
OBSESSES OBSIDIAN OBSOLETE OBSTACLE OCARINAS OCCASION ODDBALLS ODDITIES ODDMENTS ODOMETER ODORLESS
OGRESSES OILCLOTH OINTMENT OLEANDER OMELETTE OMISSION ONCOMING OPENINGS OPENNESS OPERABLE OPERANDS
OPERATIC OPERATOR OPERETTA OPINIONS OPPONENT OPTICIAN OPTIMISE OPTIMISM OPTIMIST OPTIONAL OPTIONED
ORATORIO ORBITALS ORBITERS ORDINALS ORDNANCE ORGANICS ORGANISE ORGANISM ORGANIST ORIGINAL ORNAMENT
ORPHANED OTTOMANS PADDLERS PAGEANTS PAGINATE PAINLESS PAINTPOT PAIRINGS PALADINS PALATIAL PALENESS
PALISADE PALMISTS PALOMINO PALPABLE PALPATED PALPATES PALTRIER PANACEAS PANCREAS PANDEMIC PANELING
PANELIST PANELLED PANGOLIN PANORAMA PANPIPES PANTRIES PAPACIES PAPERING PARABLES PARABOLA PARADIGM
PARADISE PARAGONS PARALLEL PARANOIA PARANOID PARAPETS PARASAIL PARASITE PARASOLS PARBOILS PARCELED
PARENTAL PARENTED PARLANCE PARMESAN PARODIED PARODIES PAROLEES PAROLING PARROTED PARTIALS PARTICLE
PARTINGS PARTISAN PASHMINA PASSABLE PASSAGES PASSCODE PASSIONS PASSPORT PASTICHE PASTIEST PASTILLE
PASTORAL PASTRAMI PASTRIES PATCHIER PATELLAS PATENTED PATERNAL PATHETIC PATHLESS PATHOGEN PATIENCE
PATRIOTS PEARLIER PEATIEST PEATLAND PEBBLIER PEBBLING PECTORAL PEDALLED PEDANTIC PEDDLERS PEDESTAL
PEDICABS PEDIGREE PEEPHOLE PEERAGES PEERLESS PEGBOARD PEIGNOIR PEMMICAN PENALISE PENANCES PENCHANT
PENCILED PENLIGHT PENNANTS PENSIONS PENTACLE PENTAGON PEOPLING PEPPERED PEPPIEST PEPTIDES PERCENTS
PERIODIC PERMEATE PERSONAL PERSONAS PERSPIRE PERTAINS PETALLED PETIOLES PETITION PETTIEST PHANTOMS
PHARAOHS PHEASANT PHILTERS PHISHING PHONEMES PHONETIC PHONIEST PHOSPHOR PHRASING PIANISTS PICCOLOS
PIEBALDS PIGMENTS PIGSTIES PIGTAILS PILASTER PILLAGED PILLAGES PILLIONS PIMENTOS PIMPLIER PINBALLS
PINECONE PINHOLES PINIONED PINNACLE PINOCHLE PINPOINT PIONEERS PIPELINE PIPETTES PIRANHAS PIRATING
PITHIEST PITIABLE PITILESS PITTANCE PLACARDS PLACATED PLACATES PLACEBOS PLACEMAT PLACENTA PLAITING
PLANNERS PLANTAIN PLATELET PLATOONS PLEASANT PLEASERS PLODDERS PLOTTERS POACHERS PODCASTS POIGNANT
POINTIER POISONER POLECATS POLEMICS POLICIES POLISHER POLITEST POLITICO POLITICS POLLSTER POMANDER
PONTOONS PORPOISE PORRIDGE PORTABLE PORTAGED PORTAGES PORTENDS PORTENTS PORTHOLE PORTICOS PORTLIER
PORTRAIT POSHNESS POSITING POSITION POSSIBLE POSTAGES POSTBAGS POSTCARD POSTCODE POSTDATE POSTERNS
POSTINGS POSTPONE POTHOLES POTTERED POTTIEST PRACTICE PRACTISE PRAIRIES PRALINES PRATTLED PRATTLES
PREACHER PREAMBLE PRECEDED PRECEDES PRECEPTS PRECINCT PREDATED PREDATES PREDATOR PREDICTS PREEMPTS
PREHEATS PRELATES PRELOADS PREMIERE PREMIERS PREMISES PRENATAL PREORDER PREPPIES PREPPING PRESALES
PRESENCE PRESIDED PRESIDES PRESORTS PRESSERS PRESSMAN PRESTIGE PRETEENS PRETENCE PRETENSE PRETESTS
PRETTIED PRETTIER PRETTIES PRICIEST PRIMMEST PRIMNESS PRIMPING PRIMROSE PRINCESS PRIORIES PRISONER
PRISSIER PRISTINE PROBABLE PROCEEDS PROCLAIM PROCTORS PRODIGAL PROGRAMS PROGRESS PROHIBIT PROLONGS
PROMOTER PROMPTER PROPHETS PROPOSAL PROPOSED PROPOSER PROPOSES PROSPECT PROSTATE PROTEGES PROTOCOL
PROTRACT PSALMIST RACCOONS RADIANCE RADIATED RADIATES RADIATOR RADICALS RADIOING RAILCARS RAILHEAD
RAILINGS RAILROAD RAINCOAT RAINDROP RAINIEST RAMBLERS RAMPAGED RAMPAGES RAMPARTS RANCHERO RANCHERS
RANCHING RANGIEST RANSOMED RAPPELED RAPPORTS RAREBITS RARENESS RARITIES RASPIEST RATCHETS RATIONAL
RATTIEST RATTLERS REACTION REACTORS READABLE READIEST READINGS READMITS REAGENTS REALIGNS REALISED
REALISES REALISTS REAPPEAR REARMING REARMOST REASONER REASSERT REASSESS REASSIGN REATTACH REBATING
REBIRTHS REBOOTED REBRANDS RECANTED RECAPPED RECEIPTS RECEPTOR RECHARGE RECITALS RECITERS RECLAIMS
RECLINED RECLINER RECLINES RECODING RECOLORS RECOMMIT RECOPIED RECOPIES RECORDER RECREATE REDACTED
REDBIRDS REDCOATS REDDENED REDESIGN REDHEADS REDIALED REDIRECT REDOLENT REDSTART REEDBEDS REEDIEST
REELECTS REEMERGE REENACTS REENTERS REGAINED REGALING REGATTAS REGIMENS REGIMENT REGIONAL REGISTER
REGRADED REGRADES REHABBED REHASHED REHASHES REHEARSE REHEATED REHIRING REHOMING REIGNITE REINDEER
REINSERT RELAPSED RELAPSES RELATION RELEARNS RELEGATE RELIABLE RELIANCE RELIGHTS RELIGION RELOCATE
REMANDED REMAPPED REMASTER REMEDIAL REMEDIED REMEDIES REMEMBER REMINDER REMITTED REMNANTS REMODELS
REMOLDED REMOTEST RENDERED RENEGADE RENEGING REORDERS REPAINTS REPARTEE REPEATER REPHRASE REPLANTS
REPLICAS REPORTER REPOSTED REPOTTED REPRICED REPRICES REPRINTS REPRISAL REPRISED REPRISES REPROACH
RESCALED RESCALES RESCINDS RESCORED RESCORES RESEALED RESEARCH RESEATED RESEEDED RESELLER RESEMBLE
RESETTLE RESHAPED RESHAPES RESHOOTS RESIDENT RESISTER RESISTOR RESOLING RESONANT RESONATE RESPIRED
RESPIRES RESPITES RESPONDS RESPONSE RESTATED RESTATES RESTLESS RESTORER RESTRAIN RESTRICT RESTROOM
RETAGGED RETAILED RETAINER RETESTED RETICENT RETIREES RETITLED RETITLES RETOOLED RETRACED RETRACES
RETRACTS RETRAINS RETREADS RETRIALS RHETORIC RIBCAGES RICHNESS RICOCHET RIDDLING RIGATONI RIGHTING
RINGLETS RINGSIDE RINGTAIL RINGTONE RIPCORDS RIPENESS RIPOSTES RIPTIDES RISOTTOS RISSOLES ROADBEDS
ROADMAPS ROADSIDE ROADSTER ROASTERS ROBOTICS ROMANCED ROMANCES ROMANTIC ROOMIEST ROOMMATE ROOTLESS
ROSARIES ROSEBEDS ROSEHIPS ROSETTES ROSINESS ROSINING ROTATION ROTATORS SABOTAGE SADDENED SADDLERS
SAILBOAT SAILINGS SALAAMED SALARIED SALARIES SALEABLE SALESMAN SALESMEN SALTIEST SALTINES SAMENESS
SAMPLERS SANCTION SANDBAGS SANDBARS SANDHILL SANDIEST SANDPITS SANITISE SAPIENCE SAPLINGS SAPPHIRE
SAPPIEST SARDONIC SASSIEST SATIATED SATIATES SATIRISE SATIRIST SCABBARD SCABBIER SCABBING SCALABLE
SCALIEST SCALLION SCALPELS SCALPERS SCALPING SCAMMERS SCANDALS SCANNERS SCANTEST SCANTIER SCARIEST
SCATHING SCENARIO SCEPTERS SCEPTICS SCEPTRES SCHEMATA SCHEMERS SCHOLARS SCHOOLED SCHOONER SCIMITAR
SCISSORS SCORCHER SCORPION SCRABBLE SCRAMBLE SCREAMER SCRIBBLE SCRIBING SCRIMPED SEABIRDS SEABOARD
SEABORNE SEACOAST SEAGOING SEAGRASS SEAHORSE SEALABLE SEALANTS SEAMIEST SEAMLESS SEAPLANE SEAPORTS
SEARCHER SEASCAPE SEASHELL SEASHORE SEASIDES SEASONAL SEATBELT SEATMATE SECEDING SECONDED SECRETED
SECRETES SECTIONS SEDATING SEDATION SEDIMENT SEDITION SEEDBEDS SEEDIEST SEEDLESS SEEDLING SEEDPODS
SEEMLIER SEGMENTS SELECTOR SEMANTIC SEMESTER SEMINARS SEMIOTIC SEMITONE SEMOLINA SENSIBLE SENTENCE
SENTIENT SENTINEL SENTRIES SEPARATE SERAPHIM SERENADE SERGEANT SERRATED SERRATES SESSIONS SETTINGS
SHABBIER SHADIEST SHAGGIER SHALLOTS SHAMANIC SHAMBLED SHAMBLES SHAMMING SHAMPOOS SHANDIES SHANTIES
SHEARERS SHEATHED SHEATHES SHEEPDOG SHEEPISH SHEEREST SHEERING SHEETING SHEPHERD SHERBETS SHERRIES
SHILLING SHIMMERS SHIMMIED SHIMMIES SHIMMING SHINBONE SHINDIGS SHINGLED SHINIEST SHINNING SHIPLOAD
SHIPMATE SHIPMENT SHIPPERS SHOALING SHODDIER SHOEHORN SHOELACE SHOELESS SHOETREE SHOOTERS SHOPPERS
SHORTAGE SHORTIES SHORTING SHORTISH SHREDDER SHRILLED SHRILLER SHRIMPED SIDEARMS SIDEBARS SIDECARS
SIDELINE SIDELONG SIDEREAL SIDESTEP SIGHTSEE SIGNALED SIGNPOST SILENCED SILENCER SILENCES SILICATE
SILICONE SILLIEST SILTIEST SIMPERED SINCERER SINGLETS SIPHONED SIRLOINS SLALOMED SLAMMERS SLANDERS
SLANGIER SLAPDASH SLASHERS SLATHERS SLEDDERS SLEDDING SLEDGING SLEEPIER SLEETING SLEIGHED SLEIGHTS
SLIGHTED SLIGHTER SLIMIEST SLIMMEST SLIMMING SLIMNESS SLIPCASE SLIPPAGE SLIPSHOD SLOBBERS SLOPPIER
SMALLISH SMARMIER SMARTING SMASHERS SMELLIER SMELTERS SMIDGENS SMIDGEON SMOGGIER SMOLDERS SMOOCHED
SMOOCHES SMOOTHIE SNAPPERS SNAPPIER SNAPPISH SNAPSHOT SNIPPETS SNIPPIER SNITCHED SNITCHES SNOBBIER
SNOBBISH SNOOPERS SNOOPIER SNOOTIER SNORTERS SNOTTIER SOAPIEST SOBERING SOCIABLE SOCIETAL SOGGIEST
SOLENOID SOLICITS SOLOISTS SOLSTICE SOMBRERO SOMETIME SONGBIRD SONGSTER SONOGRAM SOOTHERS SOOTIEST
SOPPIEST SOPRANOS SORCERER SORENESS SORRIEST SORTABLE SPACEMAN SPACEMEN SPAMMERS SPANGLED SPANGLES
SPARERIB SPATTERS SPECIALS SPECIMEN SPECTERS SPECTRAL SPECTRES SPEEDERS SPEEDIER SPELLERS SPENDERS
SPICIEST SPINDLES SPINNERS SPINSTER SPIRACLE SPIRALED SPIRITED SPITBALL SPLATTED SPLATTER SPLENDID
SPLENDOR SPLINTED SPLINTER SPLITTER SPLODGES SPLOSHED SPLOSHES SPOILAGE SPOILERS SPONGIER SPONSORS
SPOOLING SPORADIC SPORTIER SPOTLESS SPOTTERS SPOTTIER SPREADER SPRINGER SPRINTER STABLEST STABLING
STAGNANT STAGNATE STALLION STAMPEDE STANCHED STANCHES STANDARD STARCHED STARLESS STARLING STARRIER
STARSHIP STEADIED STEADIER STEADIES STEAMERS STEAMIER STEELIER STEERAGE STEPDADS STEPMOMS STEPSONS
STERLING STIGMATA STILETTO STILLEST STINGERS STINGIER STINTING STIPPLED STIPPLES STIRRERS STODGIER
STOICISM STOMPERS STONIEST STOPGAPS STOPPAGE STOPPERS STORMIER STRADDLE STRAGGLE STRANGLE STREAMER
STRENGTH STRIDDEN STRIDENT STRINGER STRIPIER STROBING STROLLER STROPPED TABLETOP TABLOIDS TACTICAL
TACTLESS TADPOLES TAGLINES TAILBONE TAILCOAT TAILGATE TAILLESS TAILORED TAILPIPE TAILSPIN TALENTED
TAMARIND TAMARINS TANAGERS TANGELOS TANGENTS TANGIBLE TANGIEST TANGOING TANGRAMS TARDIEST TARRAGON
TARTLETS TASSELED TASTIEST TASTINGS TATTERED TATTIEST TATTLERS TATTLING TATTOOED TEAMMATE TEAMSTER
TEARDROP TEARIEST TEARLESS TEAROOMS TEASHOPS TEASPOON TECTONIC TEENAGED TEENAGER TEENIEST TEETHERS
TEETOTAL TELECAST TELEGRAM TELEPATH TELEPORT TELETHON TELLTALE TEMPERAS TEMPLATE TEMPORAL TENDERED
TENDRILS TENEMENT TENSIONS TENTACLE TERABITS TERMINAL TERRACED TERRAINS TERRAPIN TERRIBLE TERRINES
TESTABLE TESTIEST TETCHIER THATCHER THEMATIC THEOREMS THEORIES THEORISE THEORIST THERMALS THERMITE
THESPIAN THIAMINE THIMBLES THINNERS THINNESS THINNEST THINNING THIRSTED THIRTEEN THIRTIES THORNIER
THRASHER THRESHED THRESHER THRESHES THRILLER THRONGED THROTTLE TIDINESS TIMBERED TIMELESS TIMELINE
TIMESLOT TINNIEST TINPLATE TINSMITH TIPSIEST TIPSTERS TIRELESS TIRESOME TOASTIER TOASTIES TOBOGGAN
TOEHOLDS TOENAILS TOGETHER TOGGLING TOLERANT TOLERATE TOLLGATE TOMATOES TOMBOLAS TONELESS TOOLBARS
TOOLSHED TOOLTIPS TOOTHIER TOOTLING TOPCOATS TOPPINGS TOPSAILS TOPSIDES TOPSOILS TOREADOR TORNADOS
TORTILLA TOSTADAS TOTALLED TOTEMISM TRACINGS TRACTION TRAGICAL TRAIPSED TRAIPSES TRAMLINE TRANCHES
TRANSACT TRANSEPT TRANSITS TRANSMIT TRANSOMS TRAPDOOR TRAPPERS TRASHCAN TRASHIER TREADLES TREATIES
TREATISE TREBLING TREELESS TREELINE TREETOPS TREMOLOS TRENCHED TRENCHER TRENDIER TRESPASS TRIAGING
TRIALING TRIALLED TRICOLOR TRICORNE TRIGGERS TRILBIES TRILLION TRIMMERS TRIMMEST TRIPLETS TRIPPERS
TRIREMES TROMBONE TROOPERS TROPHIES TROPICAL TSARINAS

ABANDONED ABDICATED ABDICATES ABHORRING ABILITIES ABOLISHED ABOLISHES ABOLITION ABOMINATE ABRASIONS
ABRIDGING ABSCONDED ABSENTEES ABSORBING ABSTAINED ABSTRACTS ACADEMICS ACADEMIES ACCENTING ACCIDENTS
ACCLAIMED ACCLIMATE ACCOLADES ACCORDING ACCORDION ACCOSTING ACCREDITS ACROBATIC ADAPTABLE ADDICTING
ADDITIONS ADDRESSED ADDRESSES ADHERENTS ADHESIONS ADMIRABLE ADMISSION ADOPTIONS ADORATION AERODROME
AEROPLANE AESTHETIC AGGREGATE AGGRESSOR AGITATING AGITATORS AGNOSTICS AGONISING AGREEABLE AGREEMENT
AIRLINERS AIRPLANES AIRSPACES AIRSPEEDS AIRSTRIPS ALBATROSS ALCHEMIST ALCOHOLIC ALGEBRAIC ALGORITHM
ALIENATED ALIENATES ALIGHTING ALIGNMENT ALLERGENS ALLERGIES ALLIANCES ALLIGATOR ALLOCATED ALLOCATES
ALLOTMENT ALLOTTING ALONGSIDE ALPHABETS ALTERNATE ALTIMETER AMBITIONS AMENITIES AMNESIACS AMORTISED
AMORTISES AMPERSAND ANALGESIC ANALOGIES ANARCHISM ANARCHIST ANCESTORS ANCESTRAL ANECDOTES ANIMATING
ANIMATION ANIMATORS ANNEALING ANNOTATED ANNOTATES ANOINTING ANOMALIES ANTEDATED ANTEDATES ANTELOPES
ANTIDOTES APOLOGIES APPALLING APPEASING APPETISER APPETITES APPLIANCE APPLICANT APPOINTED APPRAISAL
APPRAISED APPRAISES APPREHEND APPRISING ARBITRATE ARBORISTS ARCHANGEL ARCHITECT ARMADILLO ARMCHAIRS
ARMISTICE ARRAIGNED ARRANGING ARRESTERS ARROGANCE ARSONISTS ARTHRITIC ARTHRITIS ASCERTAIN ASCRIBING
ASPIRANTS ASPIRATED ASPIRATES ASSAILANT ASSAILING ASSASSINS ASSEMBLED ASSEMBLER ASSEMBLES ASSENTING
ASSERTION ASSESSORS ASSISTANT ASSOCIATE ASTEROIDS ASTHMATIC ATHLETICS ATONEMENT ATTEMPTED ATTENDANT
ATTENDEES ATTENTION ATTESTING ATTRACTED BACTERIAL BADGERING BADMINTON BALANCERS BALANCING BALCONIES
BALLADEER BALLERINA BALLGAMES BALLISTAS BALLISTIC BALLOONED BALLOTING BALLPOINT BALLROOMS BANDAGING
BANDANNAS BANDMATES BANDSTAND BANISHING BANISTERS BANNISTER BANTERING BAPTISING BAPTISMAL BARBARIAN
BARBARISM BARBERING BARGAINED BARITONES BARNACLES BAROMETER BARRAGING BARRELING BARRELLED BARRETTES
BARRICADE BARRISTER BARSTOOLS BASEBALLS BASEBOARD BASELINES BASEMENTS BASILICAS BASSINETS BATHROBES
BATHROOMS BATTALION BATTENING BATTERIES BEACHBALL BEACHHEAD BEACHSIDE BEANPOLES BECALMING BEDRIDDEN
BEDSHEETS BEDSPREAD BEDSTEADS BEETROOTS BEGETTING BEGINNERS BEHEADING BEHEMOTHS BEHOLDERS BEHOLDING
BELABORED BELITTLED BELITTLES BEMOANING BESEECHED BESEECHES BESETTING BESIEGING BESTIRRED BETROTHED
BETTERING BIATHLONS BILATERAL BILLBOARD BILLETING BILLIARDS BILLIONTH BINOMIALS BIODIESEL BIOETHICS
BIOLOGIST BIRDBATHS BIRDCAGES BIRDSONGS BIRTHRATE BISECTING BISECTORS BITTEREST BLAMELESS BLANCHING
BLANDNESS BLATHERED BLEARIEST BLEMISHED BLEMISHES BLESSINGS BLINDNESS BLINDSIDE BLISTERED BLOODIEST
BLOODLESS BLOODLINE BLOODSHED BLOODSHOT BLOSSOMED BLOTCHIER BLOTCHING BOARDINGS BOARDROOM BOATLOADS
BOBSLEIGH BOLSTERED BOMBARDED BOMBASTIC BOMBSHELL BONEHEADS BOOGIEING BOOHOOING BOOMERANG BOOTLACES
BOOTSTRAP BOREHOLES BOTANICAL BOTANISTS BOTTOMING BRACELETS BRAGGARTS BRAINIACS BRAINIEST BRAINLESS
BRAINSTEM BRASSERIE BRASSIEST BRATTIEST BREACHING BREADLINE BREATHERS BRIGADIER BRIGHTENS BRILLIANT
BRIMSTONE BRISTLIER BRISTLING BROACHING BROADBAND BROADCAST BROADENED BROADSIDE BROMANCES BRONCHIAL
BROODIEST CAESAREAN CALENDARS CALIBRATE CALLIPERS CAMCORDER CAMELLIAS CAMERAMAN CAMISOLES CAMPAIGNS
CAMPANILE CAMPSITES CANCELLED CANDIDATE CANISTERS CANNIBALS CANOEISTS CANONICAL CANTERING CANTICLES
CAPACITOR CAPSTONES CAPTIONED CARAPACES CARBONATE CARCASSES CARDAMOMS CARDBOARD CARDIGANS CARDINALS
CAREENING CAREERING CARESSING CARILLONS CARNATION CAROLLERS CAROLLING CARPENTER CARPETBAG CARPETING
CARPOOLED CARRIAGES CARTILAGE CARTLOADS CARTRIDGE CASCADING CASSEROLE CASSETTES CASTANETS CATACOMBS
CATALOGED CATAMARAN CATARACTS CATATONIC CATCALLED CATCHALLS CATCHIEST CATCHMENT CATHARSIS CATHARTIC
CATHEDRAL CATNAPPED CELEBRATE CELESTIAL CELLMATES CELLPHONE CEMENTING CENTIGRAM CENTIPEDE CESSPOOLS
CETACEANS CHAINMAIL CHALLENGE CHAMBERED CHAMELEON CHAMOMILE CHAMPAGNE CHAMPIONS CHANCIEST CHANDLERS
CHANNELED CHAPERONE CHAPERONS CHAPLAINS CHARACTER CHARCOALS CHARITIES CHARLATAN CHARTERED CHASTENED
CHASTISED CHASTISES CHATROOMS CHATTERED CHATTIEST CHEAPENED CHEERIEST CHEERLEAD CHEERLESS CHEESIEST
CHEMICALS CHERISHED CHERISHES CHICORIES CHILDCARE CHILDHOOD CHILDLESS CHILLIEST CHIPBOARD CHIPOTLES
CHIRPIEST CHISELING CHISELLED CHOCOLATE CHOOSIEST CHOPPIEST CHORISTER CHRISTENS CHROMATIC CHRONICLE
CIABATTAS CIGARETTE CINEMATIC CIRCADIAN CITATIONS CLAIMANTS CLAMBERED CLAMMIEST CLAMORING CLAMSHELL
CLAPBOARD CLARINETS CLASSICAL CLASSIEST CLASSLESS CLASSMATE CLASSROOM CLATTERED CLEANSERS CLEARANCE
CLEARINGS CLIMACTIC CLINCHERS CLINGIEST CLINICIAN CLIPBOARD CLIPPINGS CLOBBERED CLOISTERS CLOSENESS
CLOSETING CLOTHIERS COALESCED COALESCES COALITION COALMINES COARSENED COASTLINE COCOONING COGITATED
COGITATES COGNITION COHERENCE COINCIDED COINCIDES COLANDERS COLCANNON COLLAGING COLLAPSED COLLAPSES
COLLARING COLLATING COLLECTED COLLECTOR COLLIDING COLLISION COLONIALS COLONISED COLONISES COLONISTS
COLONNADE COLORANTS COLORINGS COLORISTS COLORLESS COMBATANT COMBATING COMBATTED COMBINING COMEDIANS
COMELIEST COMMANDED COMMANDER COMMANDOS COMMENCED COMMENCES COMMENDED COMMENTER COMMITTED COMMITTEE
COMMONERS COMMOTION COMPACTED COMPACTER COMPADRES COMPANIES COMPANION COMPARING COMPELLED COMPETENT
COMPETING COMPILERS COMPILING COMPLAINS COMPLAINT COMPLETED COMPLETES COMPLIANT COMPONENT COMPOSERS
COMPOSING COMPOSITE COMPOSTED COMPRISED COMPRISES CONCEALED CONCEDING CONCEITED CONCERNED CONCERTOS
CONCIERGE CONCOCTED CONDEMNED CONDENSED CONDENSER CONDENSES CONDIMENT CONDITION CONDONING CONGEALED
CONGENIAL CONGESTED CONNECTED CONNECTOR CONNOTING CONSCRIPT CONSENTED CONSIDERS CONSIGNED CONSISTED
CONSOLING CONSONANT CONSORTED CONSPIRED CONSPIRES CONSTABLE CONSTANTS CONSTRAIN CONSTRICT CONTACTED
CONTAGION CONTAINED CONTAINER CONTENDED CONTENDER CONTENTED CONTESTED CONTINENT CONTORTED CONTRACTS
CONTRALTO CONTRASTS COOPERATE CORDONING CORIANDER CORMORANT CORNBALLS CORNBREAD CORNCRIBS CORPORALS
CORPORATE CORRALLED CORRECTED CORRELATE CORRIDORS CORRODING CORROSION COSECANTS COSIGNERS COSIGNING
COSMETICS COSSETING COSTARRED COSTLIEST COTANGENT COTTAGERS CRABAPPLE CRABBIEST CRAGGIEST CREAMIEST
CREATIONS CREDITORS CREEPIEST CREMATING CRESCENDO CRESCENTS CRIMINALS CRINOLINE CRISPIEST CRITERION
CRITICISE CROCHETED CROCODILE CROISSANT CROSSBARS CROSSBEAM CROSSBILL CROSSBRED CROSSHAIR CROSSINGS
CROSSNESS CROSSROAD CROTCHETS DAINTIEST DAMPENERS DANDELION DARTBOARD DASHBOARD DATABASES DATELINES
DEADBOLTS DEADENING DEADHEADS DEADLIEST DEADLINES DEANERIES DEATHBEDS DEATHLESS DEATHTRAP DEBARRING
DEBATABLE DECADENCE DECAMPING DECANTERS DECANTING DECATHLON DECEASING DECEPTION DECIMATED DECIMATES
DECIPHERS DECISIONS DECLAIMED DECLARING DECLINING DECOMPOSE DECORATED DECORATES DECORATOR DECREASED
DECREASES DECREEING DECREMENT DEDICATED DEDICATES DEEPENING DEGRADING DELEGATED DELEGATES DELETIONS
DELIGHTED DELIMITED DELIMITER DELINEATE DEMEANING DEMOCRATS DEMONISED DEMONISES DEMOTIONS DENDRITES
DENSITIES DEODORANT DEPENDANT DEPENDENT DEPICTING DEPLETING DEPLORING DEPORTING DEPOSITED DEPOSITOR
DEPRECATE DEPRESSED DEPRESSES DERAILING DERANGING DESCALING DESCENDED DESCRIBED DESCRIBES DESECRATE
DESERTERS DESIGNATE DESIGNERS DESIRABLE DESISTING DESPAIRED DESPERADO DESPERATE DESPISING DESPOILED
DESTINIES DESTINING DETAINEES DETANGLED DETANGLER DETANGLES DETECTION DETECTORS DETENTION DETERGENT
DETERMINE DETERRENT DETHRONED DETHRONES DETONATED DETONATES DETONATOR DETRACTED DIABETICS DIAGNOSED
DIAGNOSES DIAGNOSIS DIAGONALS DIAGRAMED DIAMETERS DIAPERING DIAPHRAGM DIARRHEAL DIARRHOEA DIATRIBES
DICTATING DICTATORS DIETICIAN DIETITIAN DIGESTERS DIGESTION DIGRESSED DIGRESSES DILIGENCE DIMENSION
DIPLOMATS DIRECTION DIRECTORS DIRIGIBLE DIRTINESS DISABLING DISAGREED DISAGREES DISAPPEAR DISARMING
DISASTERS DISBANDED DISCARDED DISCERNED DISCHARGE DISCIPLES DISCLAIMS DISCLOSED DISCLOSES DISCOLORS
DISCREDIT DISDAINED DISENGAGE DISGRACED DISGRACES DISHCLOTH DISHONEST DISHONORS DISLOCATE DISLODGED
DISLODGES DISMANTLE DISMEMBER DISMISSAL DISMISSED DISMISSES DISORDERS DISORIENT DISPARAGE DISPARATE
DISPELLED DISPENSED DISPENSER DISPENSES DISPERSAL DISPERSED DISPERSES DISPLACED DISPLACES DISPLEASE
DISPOSALS DISPOSING DISREGARD DISSECTED DISSENTED DISSIDENT DISSIPATE DISSONANT DISTANCED DISTANCES
DISTENDED DISTILLED DISTORTED DISTRACTS DISTRICTS DITHERING DOCTORATE DOCTORING DOCTRINES DODDERING
DODGEBALL DOLLOPING DOMICILES DOMINANCE DOMINATED DOMINATES DOMINEERS DOMINIONS DONATIONS DOORBELLS
DOORPOSTS DOORSTEPS DOORSTOPS DRAGSTERS DRAINPIPE DRAMATISE DRAMATIST DRAPERIES DREAMBOAT DREAMIEST
DREAMLAND DREAMLESS DREARIEST DRESSIEST DRESSINGS DRIBBLERS DRIBBLING DRIPPIEST DROOPIEST EAGERNESS
EARPHONES EARPIECES EARTHIEST EARTHLING EASEMENTS ECCENTRIC ECLIPSING ECOLOGIST ECONOMICS ECONOMIES
ECONOMISE ECONOMIST ECSTASIES EDITORIAL EGGPLANTS EGGSHELLS EIGHTEENS EIGHTIETH ELABORATE ELECTIONS
ELECTORAL ELECTRICS ELECTRODE ELECTRONS ELEMENTAL ELEPHANTS ELIMINATE ELONGATED ELONGATES EMANATING
EMANATION EMBALMING EMBARGOED EMBARGOES EMBASSIES EMBATTLED EMBEDDING EMBELLISH EMBITTERS EMBOLDENS
EMBOSSING EMBRACING EMBROIDER EMBROILED EMERGENCE EMIGRANTS EMIGRATED EMIGRATES EMISSIONS EMOTICONS
EMOTIONAL EMPATHISE EMPHASISE EMPIRICAL EMPRESSES EMPTINESS ENAMELING ENAMELLED ENAMORING ENCAMPING
ENCHANTED ENCHANTER ENCHILADA ENCIRCLED ENCIRCLES ENCLOSING ENCOMPASS ENDANGERS ENDEARING ENDPOINTS
ENERGETIC ENERGISED ENERGISES ENGENDERS ENGINEERS ENGORGING ENGROSSED ENGROSSES ENHANCING ENLARGING
ENLIGHTEN ENLISTEES ENMESHING ENNOBLING ENRICHING ENROLLEES ENROLLING ENROLMENT ENSCONCED ENSCONCES
ENSEMBLES ENSHRINED ENSHRINES ENSNARING ENSNARLED ENTAILING ENTANGLED ENTANGLES ENTERTAIN ENTHRALLS
ENTHRONED ENTHRONES ENTITLING ENTOMBING ENTRANCED ENTRANCES ENTRAPPED ENTREATED EPHEMERAL EPICENTER
EPICENTRE EPIDEMICS EPIDERMIS EPIGRAPHS ERADICATE ERGONOMIC ESCALATED ESCALATES ESCALATOR ESCAPADES
ESPIONAGE ESPRESSOS ESSENTIAL ESTABLISH ESTIMATED ESTIMATES ESTIMATOR ESTRANGED ESTRANGES GALLERIES
GALLOPING GAMBOLING GAMBOLLED GAMESTERS GANGLIEST GANGSTERS GARDENERS GARDENIAS GARLANDED GARNERING
GARNISHED GARNISHES GARRISONS GASLIGHTS GATEPOSTS GATHERERS GEARHEADS GELATINES GELIGNITE GEMSTONES
GENDERING GENERATED GENERATES GENERATOR GENTLEMAN GENTLEMEN GEOCACHES GEOLOGIST GEOMETRIC GERIATRIC
GERMICIDE GERMINATE GESTATION GHASTLIER GHOSTLIER GIBBERING GIBBERISH GIDDINESS GIGGLIEST GINGERING
GLADDENED GLADIATOR GLAMORISE GLASSIEST GLIMMERED GLIMPSING GLISSANDO GLITCHIER GLITCHING GLOOMIEST
GLOSSIEST GOALPOSTS GOATHERDS GODDESSES GODMOTHER GODPARENT GOLDENROD GOLDMINES GOLDSMITH GONDOLIER
GOSSIPING GRACELESS GRADATION GRADIENTS GRAINIEST GRANARIES GRANDDADS GRANDIOSE GRANDSONS GRAPHICAL
GRAPPLING GRASSIEST GRASSLAND GREASIEST GREATNESS GREEDIEST GREENHORN GREETINGS GRENADIER GRIDIRONS
GRIMACING GRISLIEST GRITTIEST GROCERIES GROGGIEST GROOMSMAN GROOMSMEN GROTTIEST HABANEROS HABITABLE
HACIENDAS HAEMATITE HAILSTONE HAILSTORM HAIRBALLS HAIRBANDS HAIRGRIPS HAIRINESS HAIRLINES HAIRPIECE
HAMSTRING HANDBALLS HANDBELLS HANDBILLS HANDCARTS HANDGRIPS HANDHOLDS HANDICAPS HANDMAIDS HANDPRINT
HANDRAILS HANDSOMER HANDSTAND HANGNAILS HAPPINESS HARASSING HARBINGER HARBORING HARDBOARD HARDINESS
HARDSHIPS HARMONICA HARMONICS HARMONIES HARMONISE HARNESSED HARPOONED HARSHNESS HATCHLING HATSTANDS
HEADACHES HEADBANDS HEADBOARD HEADLAMPS HEADLANDS HEADLIGHT HEADLINED HEADLINER HEADLINES HEADPHONE
HEADPIECE HEADRESTS HEADSTAND HEADSTONE HEALTHIER HEARTACHE HEARTBEAT HEARTENED HEARTIEST HEARTLAND
HEARTLESS HEATHLAND HECTORING HEDGEHOGS HEIGHTENS HEIRESSES HEIRLOOMS HELIPORTS HEMSTITCH HEPATITIS
HEPTAGONS HERALDING HERBALIST HERBICIDE HERETICAL HERITAGES HERMITAGE HESITANCE HESITATED HESITATES
HIBERNATE HIGHBALLS HIGHCHAIR HIGHLANDS HIGHLIGHT HILLSIDES HINDRANCE HINDSIGHT HIRELINGS HISTOGRAM
HISTORIAN HISTORIES HOARDINGS HOBGOBLIN HOBNOBBED HOGSHEADS HOLLERING HOLOGRAMS HOLSTERED HOMELANDS
HOMELIEST HOMEROOMS HOMESTEAD HOMOGRAPH HOMOPHONE HONORABLE HOPSCOTCH HORNBILLS HORNPIPES HOROSCOPE
HORSEHAIR HORSESHOE HORSETAIL HOSPITALS HOSTESSES HOTELIERS HOTPLATES IDEALISED IDEALISES IDEALISTS
IDENTICAL IDIOMATIC IDOLATERS IDOLISING IGNITIONS IGNORANCE ILLEGIBLE ILLNESSES ILLOGICAL IMBALANCE
IMITATING IMITATION IMITATORS IMMEDIATE IMMERSING IMMERSION IMMIGRANT IMMIGRATE IMMORTALS IMPACTING
IMPARTIAL IMPATIENT IMPEACHED IMPEACHES IMPELLING IMPENDING IMPERIALS IMPERILED IMPINGING IMPLANTED
IMPLEMENT IMPLICATE IMPLODING IMPLORING IMPORTANT IMPORTERS IMPOSTERS IMPOSTORS IMPRECISE IMPRESSED
IMPRESSES IMPRINTED IMPRISONS INANIMATE INCAPABLE INCARNATE INCENSING INCEPTION INCESSANT INCIDENCE
INCIDENTS INCIPIENT INCISIONS INCLEMENT INCLINING INCOGNITO INCORRECT INCREASED INCREASES INCREMENT
INDELIBLE INDICATED INDICATES INDICATOR INDICTING INDIGNANT INELASTIC INELEGANT INGESTION INGRAINED
INHABITED INHALANTS INHERITED INHERITOR INHIBITED INHIBITOR INITIALED INITIATED INITIATES INITIATOR
INNERMOST INNOCENCE INNOCENTS INORGANIC INPATIENT INSCRIBED INSCRIBES INSENSATE INSERTION INSIGNIAS
INSINCERE INSISTENT INSOLENCE INSOMNIAC INSPECTED INSPECTOR INSTALLER INSTANCES INSTATING INSTIGATE
INSTILLED INSTINCTS INTEGRALS INTEGRATE INTELLECT INTENTION INTERACTS INTERCEDE INTERCEPT INTERCOMS
INTERESTS INTERIORS INTERLACE INTERLOPE INTERMESH INTERNALS INTERNETS INTERNING INTERPOSE INTERPRET
INTERRING INTERSECT INTESTATE INTESTINE INTIMATED INTIMATES INTRICATE INTRINSIC IRONSTONE IRRADIATE
IRRIGATED IRRIGATES IRRITABLE IRRITANTS IRRITATED IRRITATES ISLANDERS ISOLATING ISOLATION ISOMETRIC
ISOSCELES ITALICISE ITEMISING ITERATING ITERATION ITINERANT LABELLING LACERATED LACERATES LACTATING
LADDERING LAMBASTED LAMBASTES LAMINATED LAMINATES LAMPLIGHT LAMPOONED LAMPPOSTS LAMPSHADE LAMPSTAND
LANDLINES LANDLORDS LANDMINES LANDSCAPE LANDSLIDE LANDSLIPS LARGENESS LEARNABLE LEATHERED LEGALISED
LEGALISES LEGISLATE LEMONADES LENGTHENS LENGTHIER LETHARGIC LETTERING LIBATIONS LIBELLING LIBERATED
LIBERATES LIBERTIES LIBRARIAN LIBRARIES LIBRETTOS LICENSEES LICENSING LIGAMENTS LIGHTENED LIGHTNESS
LIGHTNING LIMBERING LIMELIGHT LIMESTONE LIMITLESS LINIMENTS LIONISING LISTENERS LITIGANTS LITIGATED
LITIGATES LOCALISED LOCALISES LOCATIONS LODESTARS LODESTONE LOGARITHM LOGICIANS LOGISTICS LOLLIPOPS
LONELIEST LONGBOARD LONGBOATS LONGHORNS LONGSHIPS LOOPHOLES LOOSENESS LORDLIEST LORDSHIPS LOTTERIES
MACADAMIA MACAROONS MACHINING MACHINIST MADDENING MADRIGALS MAGICIANS MAGNETISE MAGNETISM MAGNETITE
MAGNOLIAS MAILROOMS MAINLANDS MAINMASTS MAINSAILS MAINTAINS MALACHITE MALIGNANT MALIGNING MALLEABLE
MALTREATS MANACLING MANDARINS MANDATING MANDIBLES MANDOLINS MANDRILLS MANGANESE MANHANDLE MARATHONS
MARIGOLDS MARINADES MARINATED MARINATES MARMALADE MARMOSETS MAROONING MARRIAGES MARSHALED MARSHIEST
MARTINETS MASSACRED MASSACRES MASSAGING MASTHEADS MASTODONS MATCHLESS MATERIALS MATRIARCH MEALTIMES
MEASLIEST MEATBALLS MECHANICS MECHANISM MEDALISTS MEDALLING MEDALLION MEDALLIST MEDIATING MEDIATION
MEDIATORS MEDICATED MEDICATES MEDICINAL MEDICINES MEDITATED MEDITATES MEGALITHS MEGAPHONE MEGASTARS
MELANOMAS MELODRAMA MEMENTOES MEMORABLE MEMORANDA MEMORIALS MEMORISED MEMORISES MENAGERIE MENTORING
MERCHANTS MERGANSER MERIDIANS MERRIMENT MESMERISE MESSAGING MESSENGER MESSINESS METABOLIC METAPHORS
METEORITE METEOROID METRONOME MICROBIAL MICROCHIP MICROCOSM MICROGRAM MIDDLEMAN MIDDLEMEN MIDNIGHTS
MIDPOINTS MIDSTREAM MIGHTIEST MIGRAINES MIGRATING MIGRATION MILESTONE MILITANTS MILLENNIA MILLIGRAM
MILLINERS MILLIONTH MILLIPEDE MILLPONDS MILLSTONE MINCEMEAT MINIMISED MINIMISES MINISTERS MINSTRELS
MIRRORING MISALIGNS MISCREANT MISDIRECT MISERABLE MISHANDLE MISLABELS MISMANAGE MISNAMING MISNOMERS
MISPLACED MISPLACES MISPRINTS MISREPORT MISSPELLS MISSPENDS MISSTATED MISSTATES MISTIMING MISTLETOE
MISTREATS MITIGATED MITIGATES MNEMONICS MOBILISED MOBILISES MOCCASINS MODELLERS MODELLING MODERATED
MODERATES MODERATOR MODERNISE MODERNIST MOLEHILLS MONGOOSES MONITORED MONOGRAMS MONOLITHS MONORAILS
MONOTONES MONOTONIC MONTHLIES MOODINESS MOONBEAMS MOONLIGHT MOONSCAPE MOONSHINE MOONSTONE MOORLANDS
MORALISED MORALISES MORALISTS MORPHEMES MORTGAGED MORTGAGES MORTICIAN MOTHBALLS MOTHERING MOTIONING
MOTORBOAT MOTORCADE MOTORCARS MOTORHOME MOTORISTS NAMEPLATE NARRATION NASTINESS NATIONALS NATTERING
NEATENING NECTARINE NEGATIONS NEGLECTED NEGLIGENT NEGOTIATE NEIGHBORS NEMATODES NESTLINGS NIGHTCAPS
NIGHTLONG NIGHTMARE NIGHTSPOT NIGHTTIME NINETEENS NINETIETH NOISELESS NOMINATED NOMINATES NONLINEAR
NONMEMBER NONMETALS NORMALISE NORTHEAST NOSEBLEED NOSTALGIA NOSTALGIC NOTATIONS NOTEPAPER OBEDIENCE
OBLATIONS OBLIGATED OBLIGATES OBSESSING OBSESSION OBSTACLES OBSTINATE OCCASIONS OCTAGONAL ODOMETERS
OILCLOTHS OINTMENTS OLEANDERS OMELETTES OMISSIONS OPERATION OPERATORS OPERETTAS OPPONENTS OPPOSITES
OPPRESSED OPPRESSES OPPRESSOR OPTICIANS OPTIMISED OPTIMISES OPTIMISTS OPTIONING ORANGEADE ORATORIES
ORATORIOS ORCHESTRA ORDERLIES ORDINANCE ORGANISED ORGANISER ORGANISES ORGANISMS ORGANISTS ORIENTATE
ORIGINALS ORIGINATE ORNAMENTS ORPHANAGE ORPHANING OSCILLATE OSTEOPATH OSTRACISE OSTRICHES PAGINATED
PAGINATES PAINTBALL PAINTINGS PAINTPOTS PALATABLE PALISADES PALOMINOS PALPATING PALPITATE PALTRIEST
PANDEMICS PANELISTS PANELLING PANELLIST PANGOLINS PANORAMAS PANORAMIC PANTALOON PANTOMIME PAPERCLIP
PAPERLESS PARABOLAS PARABOLIC PARADIGMS PARAGRAPH PARALLELS PARAMEDIC PARAMETER PARASAILS PARASITES
PARASITIC PARBOILED PARCELING PARCELLED PARCHMENT PARENTING PAROCHIAL PARROTING PARSONAGE PARTICLES
PARTISANS PARTITION PARTNERED PARTRIDGE PASHMINAS PASSCODES PASSENGER PASSPORTS PASTICHES PASTILLES
PATCHIEST PATENTING PATHOGENS PATRIARCH PATRIOTIC PATROLLED PATROLMAN PATROLMEN PATRONAGE PATRONESS
PATRONISE PATTERNED PEACEABLE PEACETIME PEARLIEST PEBBLIEST PECCARIES PECTORALS PEDALLING PEDESTALS
PEDIGREES PEDOMETER PEEPHOLES PEERESSES PEGBOARDS PENALISED PENALISES PENALTIES PENCHANTS PENCILING
PENCILLED PENETRATE PENLIGHTS PENNILESS PENSIONED PENSIONER PENTAGONS PENTAGRAM PEPPERING PEPPERONI
PEPPERPOT PERCOLATE PERENNIAL PERIMETER PERISCOPE PERMANENT PERMEATED PERMEATES PERMITTED PERSIMMON
PERSONAGE PERSONALS PERSONNEL PERSPIRED PERSPIRES PERTAINED PERTINENT PESSIMISM PESSIMIST PESTICIDE
PETITIONS PETTICOAT PHEASANTS PHENOMENA PHEROMONE PHONETICS PHOSPHATE PHOTOCELL PICTOGRAM PICTORIAL
PIECEMEAL PIGHEADED PIGTAILED PILASTERS PILLAGING PILLORIED PILLORIES PIMPERNEL PINEAPPLE PINECONES
PINIONING PINNACLES PINPOINTS PINSTRIPE PIONEERED PIPELINES PISTACHIO PITTANCES PLACATING PLACEMATS
PLACEMENT PLACENTAS PLAINNESS PLAINSMAN PLAINSONG PLANETOID PLANTAINS PLANTINGS PLASTERER PLATELETS
PLEASANCE POETESSES POINTIEST POINTLESS POISONERS POLICEMAN POLICEMEN POLISHERS POLITICAL POLLINATE
POLLSTERS POLONAISE PORCELAIN PORPOISES PORRINGER PORTABLES PORTAGING PORTENDED PORTHOLES PORTICOES
PORTIONED PORTLIEST PORTRAITS POSITIONS POSSESSOR POSSIBLES POSTCARDS POSTCODES POSTDATED POSTDATES
POSTERIOR POSTHASTE POSTNATAL POSTPONED POSTPONES POTBOILER POTENTATE POTENTIAL POTHOLDER POTTERIES
POTTERING PRACTICAL PRACTICED PRACTICES PRACTISED PRACTISES PRAGMATIC PRATTLING PREACHERS PREACHIER
PREAMBLES PRECEDENT PRECEDING PRECINCTS PRECIPICE PRECISION PREDATING PREDATION PREDATORS PREDICATE
PREDICTED PREDICTOR PREEMPTED PREHEATED PRELOADED PREMIERED PREMIERES PREORDERS PRESCHOOL PRESCIENT
PRESCRIBE PRESEASON PRESENCES PRESENTER PRESIDENT PRESIDING PRESORTED PRETENCES PRETENDER PRETENSES
PRETTIEST PRICELESS PRIESTESS PRIMARIES PRIMROSES PRINCIPAL PRINCIPLE PRINTABLE PRISMATIC PRISONERS
PRISSIEST PROBATION PROBIOTIC PROCEEDED PROCESSED PROCESSES PROCESSOR PROCLAIMS PRODIGALS PRODIGIES
PROGENIES PROGRAMME PROHIBITS PROLONGED PROMENADE PROMINENT PROMOTERS PROMOTION PROMPTERS PROPAGATE
PROPELLED PROPELLER PROPHETIC PROPONENT PROPOSALS PROPOSERS PROPOSING PROSPECTS PROSTRATE PROTECTOR
PROTESTER PROTESTOR PROTOCOLS PROTRACTS PTARMIGAN RACEHORSE RADIATING RADIATION RADIATORS RADIOGRAM
RAILHEADS RAILROADS RAINCOATS RAINDROPS RAINSTORM RAMPAGING RANCHEROS RANSOMING RAPPELING RAPPELLED
RATCHETED RATIONALE REACHABLE REACTIONS READINESS REALIGNED REALISING REALISTIC REALITIES REANIMATE
REAPPEARS REAPPLIED REAPPLIES REAPPOINT REARRANGE REASONERS REASSERTS REASSIGNS REATTEMPT REBIDDING
REBINDING REBOOTING REBRANDED RECANTING RECAPPING RECASTING RECEIPTED RECEPTION RECEPTORS RECESSION
RECHARGED RECHARGES RECIPIENT RECLAIMED RECLINERS RECLINING RECOGNISE RECOLLECT RECOLORED RECOMBINE
RECOMMEND RECOMMITS RECOMPILE RECONCILE RECONNECT RECORDERS RECREATED RECREATES RECTORIES REDACTING
REDDENING REDESIGNS REDHEADED REDIALING REDIALLED REDIRECTS REDSTARTS REELECTED REEMERGED REEMERGES
REENACTED REENTERED REENTRIES REGAINING REGIMENTS REGISTERS REGISTRAR REGRADING REGRESSED REGRESSES
REHABBING REHASHING REHEARSAL REHEARSED REHEARSES REHEATING REIGNITED REIGNITES REIMAGINE REINSERTS
REINSPECT REINSTALL REINSTATE REITERATE RELAPSING RELATIONS RELEARNED RELEGATED RELEGATES RELIGHTED
RELIGIONS RELOCATED RELOCATES REMAINDER REMANDING REMAPPING REMARRIED REMARRIES REMASTERS REMATCHED
REMATCHES REMEMBERS REMINDERS REMINISCE REMISSION REMITTING REMODELED REMOLDING RENDERING RENDITION
RENEGADES REORDERED REPAINTED REPEATERS REPELLENT REPHRASED REPHRASES REPLANTED REPLENISH REPLICATE
REPORTERS REPOSSESS REPOSTING REPOTTING REPRESENT REPRESSED REPRESSES REPRICING REPRIMAND REPRINTED
REPRISALS REPRISING REPROBATE REPROCESS REPROGRAM REPTILIAN REREADING RESCALING RESCINDED RESCORING
RESEALING RESEATING RESEEDING RESELLERS RESELLING RESEMBLED RESEMBLES RESENDING RESETTLED RESETTLES
RESHAPING RESIDENCE RESIDENTS RESILIENT RESISTANT RESISTERS RESISTORS RESITTING RESONANCE RESONATED
RESONATES RESPIRING RESPONDED RESPONSES RESTATING RESTORERS RESTRAINS RESTRAINT RESTRICTS RESTROOMS
RETAGGING RETAILING RETAINERS RETEACHES RETESTING RETICENCE RETITLING RETOOLING RETRACING RETRACTED
RETRAINED RICOCHETS RIDGELINE RIGHTMOST RIGMAROLE RINGSIDES RINGTAILS RINGTONES ROADSIDES ROADSTERS
ROBBERIES ROMANCING ROMANTICS ROOMMATES ROTATIONS SABOTAGED SABOTAGES SACRAMENT SACRILEGE SADDENING
SADDLEBAG SAILBOATS SAINTLIER SALAAMING SALTINESS SALTPETER SANATORIA SANCTIONS SANDBLAST SANDHILLS
SANDPAPER SANDPIPER SANDSTONE SANDSTORM SANITISED SANITISES SAPPHIRES SARCASTIC SATELLITE SATIATING
SATIRICAL SATIRISED SATIRISES SATIRISTS SCABBARDS SCABBIEST SCALLIONS SCALLOPED SCANTIEST SCAPEGOAT
SCENARIOS SCEPTICAL SCHEMATIC SCHOOLBAG SCHOOLING SCHOONERS SCIENTIST SCIMITARS SCINTILLA SCISSORED
SCOLDINGS SCORCHERS SCORECARD SCORPIONS SCRABBLED SCRABBLES SCRAMBLED SCRAMBLER SCRAMBLES SCRAPHEAP
SCRAPPIER SCREAMERS SCREECHED SCREECHES SCRIBBLED SCRIBBLER SCRIBBLES SCRIMMAGE SCRIMPING SEABOARDS
SEACOASTS SEAHORSES SEAPLANES SEARCHERS SEASCAPES SEASHELLS SEASHORES SEATBELTS SEATMATES SECESSION
SECONDING SECRETING SECTIONAL SECTIONED SEDIMENTS SEEDLINGS SEEMLIEST SEGMENTED SEGREGATE SELECTION
SELECTORS SEMANTICS SEMAPHORE SEMBLANCE SEMESTERS SEMICOLON SEMIOTICS SEMITONES SENSATION SENSELESS
SENSITISE SENTENCED SENTENCES SENTIMENT SENTINELS SEPARABLE SEPARATED SEPARATES SEPARATOR SERENADED
SERENADES SERGEANTS SERRATING SHABBIEST SHAGGIEST SHAMANISM SHAMBLING SHAMELESS SHAMPOOED SHAPELESS
SHAPELIER SHAREABLE SHARPENER SHARPNESS SHEARLING SHEATHING SHEEPDOGS SHEPHERDS SHILLINGS SHIMMERED
SHINBONES SHINGLING SHIPBOARD SHIPLOADS SHIPMATES SHIPMENTS SHIPSHAPE SHIRTLESS SHODDIEST SHOEHORNS
SHOELACES SHOESHINE SHOOTINGS SHORELINE SHORTAGES SHORTHAND SHORTLIST SHORTNESS SHORTSTOP SHREDDERS
SHRILLEST SHRILLING SHRIMPING SIDEBOARD SIDELINED SIDELINES SIDESTEPS SIGHTINGS SIGHTLESS SIGHTSEER
SIGNALING SIGNALLED SIGNPOSTS SILENCERS SILENCING SILICATES SILICONES SILLINESS SIMPATICO SIMPERING
SIMPLETON SINCEREST SINGLETON SIPHONING SLALOMING SLANDERED SLANGIEST SLATHERED SLEEPIEST SLEEPLESS
SLEIGHING SLIGHTEST SLIGHTING SLINGSHOT SLOBBERED SLOPPIEST SMALLNESS SMARMIEST SMARTNESS SMELLIEST
SMOGGIEST SMOLDERED SMOOCHING SMOOTHIES SNAPPIEST SNAPSHOTS SNIPPIEST SNITCHING SNOBBIEST SNOOPIEST
SNOOTIEST SNOTTIEST SOAPSTONE SOCIALISE SOCIALIST SOCIALITE SOCIETIES SOLDIERED SOLENOIDS SOLICITED
SOLICITOR SOLITAIRE SOLSTICES SOMBREROS SOMETHING SOMETIMES SOMNOLENT SONGBIRDS SONGSTERS SONOGRAMS
SOPHOMORE SORCERERS SORCERESS SPACEPORT SPACESHIP SPAGHETTI SPANGLING SPARERIBS SPASMODIC SPATTERED
SPEARHEAD SPEARMINT SPECIMENS SPECTACLE SPECTATOR SPEEDBOAT SPEEDIEST SPEEDSTER SPELLINGS SPHERICAL
SPINDLIER SPINELESS SPINSTERS SPIRALING SPIRALLED SPIRITING SPITBALLS SPLASHIER SPLATTERS SPLATTING
SPLINTERS SPLINTING SPLITTERS SPLOSHING SPLOTCHED SPLOTCHES SPONGIEST SPONSORED SPOONBILL SPORTIEST
SPORTSMAN SPORTSMEN SPOTLIGHT SPOTTIEST SPREADERS SPRINGERS SPRINGIER SPRINTERS STABILISE STAGEHAND
STAGNATED STAGNATES STAINLESS STAIRCASE STALEMATE STALENESS STALLIONS STAMPEDED STAMPEDES STANCHING
STANDARDS STARBOARD STARCHIER STARCHING STARLIGHT STARLINGS STARRIEST STARSHIPS STATELESS STATELIER
STATEMENT STATESMAN STATESMEN STATIONED STATIONER STATISTIC STEADIEST STEAMBOAT STEAMIEST STEAMSHIP
STEELHEAD STEELIEST STEEPNESS STENCILED STEPCHILD STERILISE STILETTOS STILLNESS STINGIEST STIPPLING
STODGIEST STOMACHED STONECROP STOPLIGHT STOPPAGES STOPPERED STOREROOM STORMIEST STRADDLED STRADDLES
STRAGGLED STRAGGLER STRAGGLES STRAIGHTS STRANGERS STRANGLED STRANGLES STRAPLESS STRATAGEM STRATEGIC
STREAMERS STREAMLET STREETCAR STRENGTHS STRETCHER STRINGENT STRINGERS STRINGIER STRIPIEST STRIPLING
STROLLERS STROPPIER STROPPING TABLELAND TABLETOPS TACTICIAN TAILBONES TAILCOATS TAILGATED TAILGATES
TAILLIGHT TAILORING TAILPIPES TAILSPINS TAMARINDS TANGERINE TANNERIES TARNISHED TARNISHES TASSELING
TASSELLED TASTELESS TATTERING TATTOOING TEACHINGS TEAMMATES TEAMSTERS TEARDROPS TEASPOONS TECHNICAL
TECTONICS TEENAGERS TELECASTS TELEGRAMS TELEGRAPH TELEPHONE TELEPHOTO TELEPORTS TELESCOPE TELETHONS
TELLTALES TEMPERATE TEMPLATES TENANCIES TENDERING TENDERISE TENEMENTS TENSIONED TENTACLES TERMINALS
TERMINATE TERRACING TERRAPINS TERRORISE TERRORIST TESTAMENT TETCHIEST THATCHERS THEORETIC THEORISED
THEORISES THEORISTS THERAPIES THERAPIST THERMOSES THESPIANS THIRSTIER THIRSTING THIRTEENS THIRTIETH
THORNIEST THRASHERS THRESHERS THRESHING THRESHOLD THRILLERS THROATIER THRONGING THROTTLED THROTTLES
TIGHTNESS TIGHTROPE TIGRESSES TIMBERING TIMELINES TIMEPIECE TIMESCALE TIMESHARE TIMESHEET TIMESLOTS
TIMESTAMP TIMETABLE TIMPANIST TINSMITHS TIPTOEING TIREDNESS TOADSTOOL TOASTIEST TOBOGGANS TOLERABLE
TOLERANCE TOLERATED TOLERATES TOLLBOOTH TOLLGATES TOMBSTONE TOOLSHEDS TOOTHACHE TOOTHIEST TOOTHLESS
TOOTHSOME TOPIARIES TOREADORS TORMENTED TORMENTOR TORNADOES TORPEDOED TORPEDOES TORSIONAL TORTILLAS
TOTALLING TRACEABLE TRACTABLE TRADESMAN TRADESMEN TRADITION TRAGEDIES TRAILHEAD TRAINABLE TRAINLOAD
TRAIPSING TRAMLINES TRANSACTS TRANSCEND TRANSEPTS TRANSIENT TRANSITED TRANSLATE TRANSMITS TRANSPIRE
TRANSPORT TRANSPOSE TRAPDOORS TRASHCANS TRASHIEST TRATTORIA TREADMILL TREATABLE TREATISES TREATMENT
TRELLISES TRENCHANT TRENCHERS TRENCHING TRENDIEST TRIALLING TRIATHLON TRIBALISM TRIBESMAN TRIBESMEN
TRICOLORS TRIGGERED TRILLIONS TRILOBITE TRILOGIES TRIMESTER TRIMMINGS TRINITIES TROMBONES
