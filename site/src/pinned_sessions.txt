1 | KIFCOD ILOPKA OPCNGI PCOENA OYCKAE MCKLPO WAPSOY XCHOYP AORPIC | 10 | WORK CORK COOK COOP CLOP PLOP PLOY PLAY
2 | LMOKGD RPAEGD BSDLAO NAGRSD XDGAYO YLOFGS DAMOEL WULAOY ADTOLE | 6 | LEAD LOAD GOAD GOLD
3 | MLIWGK CWKLIE KNLMIA CSNEKW MWDKON KWMIEL KBNMYS LIWSEK EKOQIW | 6 | MILK MINK WINK WINE
4 | CWEDOR LAMHCR SODLWC WLAERM OIWLDA CRKODW DOWEML CRODLW LDREOM | 7 | COLD CORD WORD WARD WARM
5 | TSLHMV PDOTUL TLPOVA DROTEL PVADYO OHIVLD VHCDON DEOTRL ADMGPE | 7 | HATE DATE DOTE DOVE LOVE
6 | OMWAKN FEMAOR OLRMAF ATOREF GAFOMH FJARML UCMAEI OMDLRA FRUEMO | 8 | FOAL FOAM FORM FARM FARE MARE
7 | ELTHIR ATHEIL PANHLU LDHETV HILTAU LHAETI AEOLHG RDNLHA LDIPST | 8 | HEAD HEAL TEAL TELL TALL TAIL
8 | RKDWEI NMELBI BLSARD AEGLRB OIBLRE AOELBM LBEAUV PHMAEB LIEWVR | 8 | WALK BALK BALE BILE RILE RIDE
9 | SDAHPN GLPWNS STPGNA KNAWGE RGPNAS NASLBW MIBPKL OSPINW KOANSU | 8 | KING PING PANG PANS PAWS PAWN
10 | AOGLSP ELASGP LPDCOS LOSDFA OEJSPL BPALYS GLPEAT OSHMAL LPRSOG | 9 | FOOL POOL POLL PALL PALE SALE SAGE
11 | LITOCK OUCSWA ASOTFC OTIACS RSOBNE CSAWIF LSWCTO LFHSOT CTOSEA | 9 | SLOW SLOT CLOT COOT COST CAST FAST
12 | PKTORE IOTCLR EIOLRC OHSEPL FREODC FROELA GLROSC CDLHEI RPCOIE | 10 | POOR POOL POLL ROLL ROLE RILE RICE RICH
13 | AEDGYL DNSEAL FDASEN NSOUEA GFLEDA CSFEDU TSIFEN GFESLI FMESTL | 9 | FANG FANS FENS FEES FEED FLED FLEE
14 | RTESMN SLTYER GUARBT TAHRIE CKESTN WSTURA EUSAGT IPRNHE HAENTR | 8 | RUSH RUST REST NEST NEAT NEAR
15 | HDLOIE JLDREW AEWRCF ODLEHS RABHED HRBILD AMEHRS LERGMW DWRAEY | 8 | READ HEAD HELD WELD WILD WILE
16 | WEGTCA LERTGA SAETVL VIAWGS TLRAEN EULVCA PTKSVA SAEONP SGFELO | 7 | VEST VAST VASE VALE GALE
17 | MRIALD LDRVEP RMDLEA LEUOBR OBLIED DFASEL FALDRG VMXIBL ALBRDP | 8 | MAID LAID LARD BARD BARE DARE
18 | IFCTHA WAIYTH FCTRAI IKFWAP IWUATH STWCAI LZATWH SWTAFC AICTEH | 9 | RAFT WAFT WAIT WHIT WHAT CHAT CHAP
19 | ELMOBF RLOECF AELWSB ELWFIS SWLEZF HUESIB WNFOEI WFHAEI BESFLU | 8 | SLEW FLEW FLEE FLUE CLUE CLUB
20 | IHGNUY IUHDCN SCGYHI SUAIDH HIDOGW SRNEAG DUNESG DNRAGT EGDSQN | 7 | SAID SAND HAND HANG HUNG
21 | HNTAIY NGWTAI IEPOWR TARBNG BEGWTA RBTNWP WPBEGI WLIATG ATIWRB | 9 | BANE WANE WANT WAIT GAIT GRIT GRIP
22 | OEARMD REUYPM SPUOFD PTLRNE OUDTER URDEPO OSDEUT RLEDPY YSERAD | 7 | YOUR DOUR DOER DEER DEEP
23 | LGVOIF EJPLKH TEALPF FLAKUI AEWMLF FKUPEI GFAVIL GALNFI FILTSA | 8 | KEEL FEEL FELL FALL FAIL JAIL
24 | NETMOG OMHELS SHNEGT METIOW EBSMNI EMTSNK HSKNET MNTYIS EDOMTN | 9 | THEE THEM TEEM TEES TENS TENT TEST
25 | UWTDNA FANUTE TNIEAW TNIAOW MLNTCE SUTAGK TBNUAO RUATNB AWEUMN | 7 | TUBA TUNA TUNE TINE WINE
26 | BLUNRH AUFLSB BXKLPS ASHPLU FNULTB LIBAKG ASDFLU WULSKB LXUBKF | 7 | FALL BALL BULL BULK SULK
27 | RGNOAM OANEMR ACWLEG EAMRNI AMILTE ELOGMR EMAURN ROGEFM REOMGN | 9 | GALA GALE MALE MOLE MORE MORN MOWN
28 | DAROGN PAKNGY RGMIAO GRONAP NLGREM NPIRSG POMGDA GRSPFI NDHGAR | 8 | DRIP GRIP GRIN GAIN MAIN MAIM
29 | MAKNDG TRNYPA DTPNAR ARIGLN NEAGLI RGSDAL RDPNUA AIRLNK INGDLS | 9 | AMID ARID GRID GRIN GAIN PAIN PAIL
30 | KITAPE TAEPZI ASETIJ PSTIEA PCRKTA CISETL AENTCS MASIWT OTPAKS | 8 | PACK PACE PATE SATE SITE SIZE
31 | OCRMPB FDLOPC WEPRFO WCRLHS OYTLCR WLGPOC NOWCLR CRODGP OMCPLR | 9 | FOWL COWL COOL COOP CROP PROP PROD
32 | ISAMRE MOEWSA UERMOL MERPAO PAMRGS DMSUOE UPOMLS LSAEMR ESMURT | 8 | PLUM SLUM SLAM SEAM REAM ROAM
33 | OTSBEW WSTEOM LOESTB BELSKT LDKORS UWTSEL SLEBAT WBSEKO OTASEW | 8 | BOWL BOWS TOWS TOES TEES TEEM
34 | UMSEGA EDSYCA GMUELA ELKMUH YLDUHE AMCESD MLAEPS EISUMH USZHMI | 8 | YULE MULE MUSE MUSH MASH DASH
35 | GNDCOL UHSLGR TYROLD ILDUEC SUCWAD OLEUTH LERTUC AGDLUE KULBOD | 8 | GOUT LOUT LOUD LORD CORD CURD
36 | DEMLHU DHUAEP USLRKM EPHALU AIUDRL UPEAHI RDUHPF HAEDUC EWPAUH | 9 | READ HEAD HEAP HEMP HUMP LUMP LIMP
37 | DAPRLT ATRMEO ADTCRE ATRFCD CORMPD OPDETR PCMREA MECLAU COEMPR | 8 | CLAM CRAM PRAM PROM PROD TROD
38 | BPAHST PBEROH BOEMHP MRHOUA MHBCRT HOAURE HNEAMR OEMHKA HTAPOE | 7 | BUMP HUMP HEMP HEAP REAP
39 | OAKRNF RNOKFH AMHRNF RABKHT HBRAFM HKOLRM KDBAHI AMNHSB ANMRHB | 9 | RANK BANK BARK HARK HARM FARM FORM
40 | BLRDOG RGYLIA GDBLYR BIYDGL YBWIGL EDWBLP JGLDIW DLENKG IDGLRY | 7 | BIRD GIRD GILD WILD WILY
57 | TPSDUK UFAGTS PEFAST TSAENU RABTSP IESAPB ATSPNC PESAFT FUPEST | 9 | FEET FEAT SEAT SPAT SPAN SPUN STUN
150 | RTMEFO TBOLRI DOESLR RSADEL FORMSL AOECFR REMOLF HLRIOE AOEFSR | 7 | ROAM FOAM FORM FORE LORE
151 | ULPDKA AFMPDT OAFPEJ KOADIM NUFPWA AUMPYR UCOIPA UGMEPA PMAIOW | 7 | PUMA PUMP DUMP DAMP DAME
152 | URTSBK EHNKUC EOKUGH USETBH EKBSUH LHUSOK SUFTBO LSKBNU TWNUKE | 8 | BEST BUST BUSK HUSK HUNK HONK
171 | AGERNM ODVRCM ARGDMS BGDRCA AMSRCD RCAGLS MAGLCD ADMRCY RAMDFO | 7 | DRAG CRAG CRAM CLAM CLAD
344 | LSICKR SRNLGI UEXCLN OCILKN CGIRLN CGKRUS NCSLOI ANURKI MKICTR | 7 | LUCK LICK LINK RINK RING
360 | ECAPFO DOPERC CDROEF DOTMEC AOCWER EFCKRO CSREVF SEFPKO LERFCZ | 7 | DOPE COPE CORE FORE FORK
1660 | IETYLS IATSER LSTRIA SCETOP DRZTLE EIUSTP ETYNSA EIASNL TSOECA | 9 | SIZE SITE SITS SETS SEAS SEAL REAL
25585 | PTRIAE RWATOP EAWKRI SRCAHE ARETSO PORTAE CAEGTR WIOHRE DWIPTR | 7 | WARP WARE RARE RATE RITE
35664 | AXOKTC TPMHON ICXBMT PCATXM IOTNCS BOTMCI XONMCI ADCNOT CTKMOB | 7 | HOAX COAX COAT MOAT MOAN
20270108 | NOUBPG NPOECL LEBOPD ERLTOA ALBTOE EPBROA FABOIE ELPROA TDONLC | 8 | NEAT BEAT BOAT BOOT LOOT LOOP
20270112 | CIDRLP TIFAPL KPLAFR INEFPH POLASF APLISD PHLAIF AFIELN MFPLID | 7 | PAIN PAIL FAIL FALL FILL
99999999 | LREIAO ALHODR LAPDRS EORLSI RSIELH LUIOMR ETMLIR AORLFM SAILTR | 7 | SOLE ROLE RILE RIDE HIDE
