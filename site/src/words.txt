ABLE ACHE ACID ACNE ACRE AGED AGES AIDE AIDS AIMS AIRS AIRY AJAR AKIN ALAS ALES ALLY ALMS ALOE ALSO
ALTO AMEN AMID ANTS APES APEX ARCH ARCS AREA ARIA ARID ARMS ARMY ARTS ATOM ATOP AUNT AURA AUTO AVID
AVOW AWAY AWED AWRY AXES AXIS AXLE
BABE BABY BACK BADE BAGS BAIL BAIT BAKE BALD BALE BALK BALL BALM BAND BANE BANG BANK BANS BARB BARD
BARE BARK BARN BARS BASE BASH BASK BASS BATH BATS BAWL BAYS BEAD BEAK BEAM BEAN BEAR BEAT BEDS BEEF
BEEN BEEP BEER BEES BEET BEGS BELL BELT BEND BENT BEST BETS BIAS BIBS BIDE BIDS BIKE BILE BILL BIND
BINS BIRD BITE BITS BLED BLEW BLIP BLOB BLOC BLOG BLOT BLOW BLUE BLUR BOAR BOAT BOBS BODE BODY BOGS
BOIL BOLD BOLT BOMB BOND BONE BONY BOOK BOOM BOON BOOR BOOS BOOT BORE BORN BOSS BOTH BOUT BOWL BOWS
BOYS BRAG BRAN BRAT BRAY BRED BREW BRIM BROW BUCK BUDS BUFF BUGS BULB BULK BULL BUMP BUNK BUNS BUOY
BURN BURP BURY BUSH BUSK BUST BUSY BUYS BUZZ BYTE
CABS CAFE CAGE CAKE CALF CALL CALM CAME CAMP CANE CANS CAPE CAPS CARD CARE CARP CARS CART CASE CASH
CASK CAST CATS CAVE CEDE CELL CENT CHAP CHAR CHAT CHEF CHEW CHIC CHIN CHIP CHOP CHOW CHUG CHUM CITE
CITY CLAD CLAM CLAN CLAP CLAW CLAY CLEF CLIP CLOD CLOG CLOP CLOT CLUB CLUE COAL COAT COAX COBS CODA
CODE COGS COIL COIN COLA COLD COLT COMA COMB COME CONE CONS COOK COOL COOP COOS COOT COPE COPS COPY
CORD CORE CORK CORN COST COSY COTS COUP COVE COWL COWS CRAB CRAG CRAM CREW CRIB CROP CROW CRUX CUBE
CUBS CUED CUES CUFF CULL CULT CUPS CURB CURD CURE CURL CURT CUSP CUTE CUTS
DABS DADS DAFT DAIS DALE DAME DAMP DAMS DANK DARE DARK DARN DART DASH DATA DATE DAUB DAWN DAYS DAZE
DEAD DEAF DEAL DEAN DEAR DEBT DECK DEED DEEM DEEP DEER DEFT DEFY DELI DELL DEMO DENS DENT DENY DESK
DEWY DIAL DICE DIED DIES DIET DIGS DILL DIME DIMS DINE DING DIPS DIRE DIRT DISC DISH DISK DIVA DIVE
DOCK DODO DOER DOES DOFF DOGS DOLE DOLL DOLT DOME DONE DOOM DOOR DOPE DORM DOSE DOTE DOTS DOUR DOVE
DOWN DOZE DOZY DRAB DRAG DRAM DRAW DREW DRIP DROP DRUG DRUM DUAL DUCK DUCT DUDE DUDS DUEL DUES DUET
DUKE DULL DULY DUMP DUNE DUNG DUNK DUPE DUSK DUST DUTY DYED DYES
EACH EARL EARN EARS EASE EAST EASY EATS EBBS ECHO EDDY EDGE EDGY EDIT EELS EGGS EGOS ELKS ELMS ELSE
EMIT EMUS ENDS ENVY EPIC ERAS ERRS ETCH EVEN EVER EVIL EWER EWES EXAM EXIT EYED EYES
FACE FACT FADE FADS FAIL FAIR FAKE FALL FAME FANG FANS FARE FARM FAST FATE FATS FAWN FAZE FEAR FEAT
FEED FEEL FEES FEET FELL FELT FEND FENS FERN FEUD FIBS FIEF FIFE FIGS FILE FILL FILM FIND FINE FINS
FIRE FIRM FIRS FISH FIST FITS FIVE FIZZ FLAG FLAK FLAN FLAP FLAT FLAW FLAX FLAY FLEA FLED FLEE FLEW
FLEX FLIP FLIT FLOE FLOG FLOP FLOW FLUE FLUX FOAL FOAM FOES FOGS FOIL FOLD FOLK FOND FONT FOOD FOOL
FOOT FORD FORE FORK FORM FORT FOUL FOUR FOWL FOXY FRAY FREE FRET FROG FROM FUEL FULL FUME FUND FUNK
FURL FURS FURY FUSE FUSS FUZZ
GAGS GAIN GAIT GALA GALE GALL GAME GANG GAPE GAPS GARB GASH GASP GATE GAVE GAWK GAZE GEAR GEEK GELS
GEMS GENE GENT GERM GETS GIFT GIGS GILD GILL GILT GIRD GIRL GIST GIVE GLAD GLEE GLEN GLIB GLOB GLOW
GLUE GLUM GLUT GNAT GNAW GOAD GOAL GOAT GODS GOES GOLD GOLF GONE GONG GOOD GOOF GOON GORE GORY GOSH
GOUT GOWN GRAB GRAM GRAY GREW GREY GRID GRIM GRIN GRIP GRIT GROG GROW GRUB GULF GULL GULP GUMS GUNK
GUNS GURU GUSH GUST GUTS GUYS GYMS
HACK HAIL HAIR HALE HALF HALL HALO HALT HAMS HAND HANG HARD HARE HARK HARM HARP HART HASH HATE HATS
HAUL HAVE HAWK HAZE HAZY HEAD HEAL HEAP HEAR HEAT HEED HEEL HEFT HEIR HELD HELM HELP HEMP HEMS HENS
HERB HERD HERE HERO HERS HEWN HIDE HIGH HIKE HILL HILT HIND HINT HIPS HIRE HISS HITS HIVE HOAX HOBS
HOED HOES HOGS HOLD HOLE HOLY HOME HONE HONK HOOD HOOF HOOK HOOP HOOT HOPE HOPS HORN HOSE HOST HOUR
HOWL HUBS HUES HUFF HUGE HUGS HULK HULL HUMP HUMS HUNG HUNK HUNT HURL HURT HUSH HUSK HUTS HYMN HYPE
IBEX IBIS ICED ICES ICON IDEA IDLE IDLY IDOL ILLS IMPS INCH INKS INKY INNS INTO IONS IOTA IRIS IRKS
IRON ISLE ITCH ITEM
JABS JACK JADE JAIL JAMB JAMS JARS JAWS JAYS JAZZ JEEP JEER JERK JEST JETS JIBE JIGS JILT JINX JIVE
JOBS JOGS JOIN JOKE JOLT JOTS JOWL JOYS JUDO JUGS JUMP JUNK JURY JUST JUTE JUTS
KALE KEEL KEEN KEEP KEGS KELP KEPT KEYS KICK KIDS KILL KILN KILO KILT KIND KING KINK KISS KITE KITS
KIWI KNEE KNEW KNIT KNOB KNOT KNOW
LABS LACE LACK LACY LADS LADY LAGS LAID LAIN LAIR LAKE LAMB LAME LAMP LAND LANE LANK LAPS LARD LARK
LASH LASS LAST LATE LAUD LAVA LAWN LAWS LAYS LAZE LAZY LEAD LEAF LEAK LEAN LEAP LEEK LEER LEFT LEGS
LEND LENS LENT LESS LEST LEVY LIAR LICE LICK LIDS LIED LIES LIFE LIFT LIKE LILT LILY LIMB LIME LIMP
LINE LINK LINT LION LIPS LISP LIST LIVE LOAD LOAF LOAM LOAN LOBE LOBS LOCH LOCK LODE LOFT LOGO LOGS
LOIN LOLL LONE LONG LOOK LOOM LOON LOOP LOOT LOPE LORD LORE LOSE LOSS LOST LOTS LOUD LOUT LOVE LOWS
LUCK LUGS LULL LUMP LUNG LURE LURK LUSH LUST LUTE LYNX LYRE
MACE MADE MAGE MAID MAIL MAIM MAIN MAKE MALE MALL MALT MANE MANY MAPS MARE MARK MARS MART MASH MASK
MASS MAST MATE MATS MAUL MAZE MEAD MEAL MEAN MEAT MEEK MEET MELD MELT MEMO MEND MENU MEOW MERE MESH
MESS MEWS MICE MILD MILE MILK MILL MIME MIND MINE MINI MINK MINT MIRE MISS MIST MITE MITT MOAN MOAT
MOBS MOCK MODE MOLD MOLE MONK MOOD MOON MOOR MOOS MOOT MOPE MOPS MORE MORN MOSS MOST MOTE MOTH MOVE
MOWN MOWS MUCH MUCK MUGS MULE MULL MURK MUSE MUSH MUSK MUST MUTE MUTT MYTH
NABS NAGS NAIL NAME NAPE NAPS NAVE NAVY NEAR NEAT NECK NEED NEON NERD NEST NETS NEWS NEWT NEXT NIBS
NICE NICK NIGH NINE NIPS NODE NODS NONE NOOK NOON NOPE NORM NOSE NOSY NOTE NOUN NUMB NUNS NUTS
OAFS OAKS OARS OATH OATS OBEY OBOE ODDS ODES OGLE OGRE OILS OILY OINK OKAY OMEN OMIT ONCE ONES ONLY
ONTO ONUS ONYX OOZE OPAL OPEN OPTS OPUS ORAL ORBS ORCA ORES OUCH OURS OUST OUTS OVAL OVEN OVER OWED
OWES OWLS OWNS OXEN
PACE PACK PACT PADS PAGE PAID PAIL PAIN PAIR PALE PALL PALM PALS PANE PANG PANS PANT PARE PARK PART
PASS PAST PATE PATH PATS PAVE PAWN PAWS PAYS PEAK PEAL PEAR PEAS PEAT PECK PEEK PEEL PEEP PEER PEGS
PELT PENS PENT PERK PERM PERT PEST PETS PEWS PICK PIED PIER PIES PIGS PIKE PILE PILL PINE PING PINK
PINS PINT PIPE PIPS PITH PITS PITY PLAN PLAY PLEA PLED PLOD PLOP PLOT PLOW PLOY PLUG PLUM PLUS PODS
POEM POET POKE POLE POLL POLO POMP POND PONY POOL POOR POPE POPS PORE PORK PORT POSE POSH POST POSY
POTS POUR POUT PRAM PRAY PREP PREY PRIM PROD PROM PROP PROW PUBS PUCK PUFF PUGS PULL PULP PUMA PUMP
PUNK PUNS PUNT PUNY PUPS PURE PURR PUSH PUTS PUTT PYRE
QUAD QUAY QUIP QUIT QUIZ
RACE RACK RACY RAFT RAGE RAGS RAID RAIL RAIN RAKE RAMP RAMS RANG RANK RANT RAPS RAPT RARE RASH RASP
RATE RATS RAVE RAYS RAZE READ REAL REAM REAP REAR REDO REDS REED REEF REEK REEL REIN RELY REND RENT
REST RIBS RICE RICH RIDE RIDS RIFE RIFF RIFT RIGS RILE RIME RIMS RIND RING RINK RIOT RIPE RIPS RISE
RISK RITE ROAD ROAM ROAN ROAR ROBE ROBS ROCK RODE RODS ROLE ROLL ROMP ROOF ROOK ROOM ROOT ROPE ROSE
ROSY ROTA ROTE ROTS ROUT ROVE ROWS RUBS RUBY RUDE RUED RUES RUFF RUGS RUIN RULE RUMP RUNE RUNG RUNS
RUNT RUSE RUSH RUSK RUST RUTS
SACK SAFE SAGA SAGE SAGS SAID SAIL SAKE SALE SALT SAME SAND SANE SANG SANK SAPS SASH SATE SAVE SAWS
SAYS SCAB SCAM SCAN SCAR SCUM SEAL SEAM SEAR SEAS SEAT SECT SEED SEEK SEEM SEEN SEEP SEER SEES SELF
SELL SEND SENT SERF SETS SEWN SEWS SHAM SHED SHIN SHIP SHOD SHOE SHOO SHOP SHOT SHOW SHUN SHUT SICK
SIDE SIFT SIGH SIGN SILK SILL SILO SILT SING SINK SINS SIPS SIRE SIRS SITE SITS SIZE SKEW SKID SKIM
SKIN SKIP SKIS SKIT SLAB SLAM SLAP SLAT SLAW SLAY SLED SLEW SLID SLIM SLIP SLIT SLOB SLOE SLOG SLOP
SLOT SLOW SLUG SLUM SLUR SMOG SMUG SNAG SNAP SNIP SNOB SNOW SNUB SNUG SOAK SOAP SOAR SOBS SOCK SODA
SOFA SOFT SOIL SOLD SOLE SOLO SOME SONG SONS SOON SOOT SORE SORT SOUL SOUP SOUR SOWN SOWS SPAN SPAR
SPAS SPAT SPED SPIN SPIT SPOT SPRY SPUD SPUN SPUR STAB STAG STAR STAY STEM STEP STEW STIR STOP STOW
STUB STUD STUN SUCH SUDS SUED SUES SUET SUIT SULK SUMO SUMS SUNG SUNK SUNS SURE SURF SWAB SWAM SWAN
SWAP SWAT SWAY SWIG SWIM SWUM
TABS TACK TACO TACT TAGS TAIL TAKE TALC TALE TALK TALL TAME TANG TANK TANS TAPE TAPS TARN TARP TARS
TART TASK TAUT TAXI TEAK TEAL TEAM TEAR TEAS TEEM TEEN TEES TELL TEND TENS TENT TERM TERN TEST TEXT
THAN THAT THAW THEE THEM THEN THEY THIN THIS THOU THUD THUG THUS TICK TIDE TIDY TIED TIER TIES TIFF
TILE TILL TILT TIME TINE TINS TINT TINY TIPS TIRE TOAD TOES TOFU TOGA TOIL TOLD TOLL TOMB TOME TONE
TONS TOOK TOOL TOOT TOPS TORE TORN TORT TOSS TOTE TOTS TOUR TOUT TOWN TOWS TOYS TRAM TRAP TRAY TREE
TREK TRIM TRIO TRIP TROD TROT TRUE TSAR TUBA TUBE TUBS TUCK TUFT TUGS TUNA TUNE TURF TURN TUSK TUTU
TWIG TWIN TWIT TWOS TYPE TYPO
UGLY UNDO UNIT UNTO UPON URGE URNS USED USER USES
VAIN VALE VANE VANS VARY VASE VAST VATS VEAL VEER VEIL VEIN VEND VENT VERB VERY VEST VETO VETS VIAL
VIBE VICE VIED VIES VIEW VILE VINE VISA VOID VOLE VOLT VOTE VOWS
WADE WADS WAFT WAGE WAGS WAIF WAIL WAIT WAKE WALK WALL WAND WANE WANT WARD WARE WARM WARN WARP WARS
WART WARY WASH WASP WATT WAVE WAVY WAXY WAYS WEAK WEAN WEAR WEBS WEDS WEED WEEK WEEP WEFT WEIR WELD
WELL WELT WEND WENT WEPT WERE WEST WETS WHAM WHAT WHEN WHET WHEY WHIM WHIP WHIR WHIT WHIZ WHOA WHOM
WICK WIDE WIFE WIGS WILD WILE WILL WILT WILY WIMP WIND WINE WING WINK WINS WIPE WIRE WIRY WISE WISH
WISP WITH WITS WOES WOKE WOKS WOLF WOMB WONT WOOD WOOF WOOL WOOS WORD WORE WORK WORM WORN WOVE WRAP
WREN WRIT
YAKS YAMS YANK YAPS YARD YARN YAWN YEAR YELL YELP YETI YEWS YOGA YOKE YOLK YORE YOUR YOWL YULE YURT
ZANY ZAPS ZEAL ZERO ZEST ZINC ZING ZIPS ZONE ZOOM ZOOS
