# The widths of the Latin, Greek and Cyrillic letters outside ASCII, for read_back.py. Each line has a
# weight, a width in thousandths of an em that's rounded up to a ten, and the letters of that width.
#
# They were measured in Chromium, which draws the chart in Liberation Sans, whose widths are Arial's,
# and takes the letters that it lacks from DejaVu. For those, the bold width is at least DejaVu Sans
# Bold's. A letter that none of these fonts has is left out.
normal 170 ˡₗ
normal 180 ʲᵎᵢⁱⱼ
normal 190 ᴵᴶ
normal 230 įĵĺļłſΐίιϊіјίιΐ
normal 240 ᶡᶨᶪ
normal 250 ᶥᶩ
normal 260 ʳᵣ
normal 270 ᶤᶦᶧ
normal 280 ÌÍÎÏìíîïĨĩĪīĬĭĮİıţŧƚǐǰȉȋțȷɉɟɨɭʹˈˌʹΙΪϳІЇїӏᴉᶅḭḯḻḽỉịⱡꞁꞌ
normal 290 ᶴḷḹ
normal 300 ľƗǀǃǏȈȊɈʝʴʵͿӀᵗᶠᶵḬḮỈỊῘῙₜꟾ
normal 310 ʾʿ
normal 320 ʻʼʽ
normal 340 ŀŕŗřƪɩʃʄʆˆˇˉːˑἰἱἲἳἴἵἶἷὶῐῑῒῖῗꙇ
normal 360 ƖᴸᵋᵌᶟᶳḟẛẜẝꙆꜣ
normal 370 ªºˀˁˤгѓᵓᵡᵪᶜᶝᶸᶻᶽⁿ
normal 380 ťɪʶʸˢᴾᵞᵧᵻᶫἸἹₛ
normal 390 ΊᵀᵟΊꜢ
normal 400 ƫƭɫʇʈʱτᴊᴱᴲᵃᵄᵼᶾṫṭṯṱẗₐₙⱦꝇ
normal 410 ʰᵅᵈᵍᵑᵘᵝᵤᵦᶛᶢᶣᶰᶹₕꞋ
normal 420 ȑȓɍɹɺɻɼɽґᴷᵉᵊᵒᵔᵕᵛᵠᵥᵨᵩᶞᶮᶱᶲᶷᶺᶿṙṛṝṟₑₒₔⱹꞧ
normal 430 ˠᵇᵏᵖₖₚꝉ
normal 440 кќᴬᴮᴽᴿᶼ
normal 450 ĳˣέεζξέₓ
normal 460 ǂǉʺϝзт
normal 470 ʅᴯᵁᵙᵜ
normal 480 ȴȶɂᴴᴺᴻᵸᶯỻῚꜤꜥꝼꞅ
normal 490 ɬςҐᴰᴳἾꞎ
normal 500 çýÿćĉċčĴķĸśŝşšŷźżžǁșˊˋˍˎˏˬͺγκλνЈсухѕўᴇᴼỳἿⱻꜰﬁﬂ
normal 510 ƾʔʕʖʗʟʡʢэєᶶ
normal 520 ʬʭʷˮᴕ
normal 530 ƨƶƺȝȥȿɀɾɿʂʐʑχчьҕӷᴘᴢᴣᴩṡṣṥṧṩẑẓẕⱬꙅꜱꞩ
normal 540 ɜвҙӟᴤꜭ
normal 550 ƈȼɔɕɛͻͼͽΰυϋύϲЃГпяѯҁҫӭԑᴄᴈᴐᴹḉἐἑἒἓἔἕὲύΰↄꜫꜬꜿ
normal 560 àáâãäåèéêëðñòóôõöùúûüþāăąđēĕėęěĝğġģĥħĹĻĽĿŁńņňŋōŏőũūŭůűųƒǻȽΓήδηθοόаеийнорѐёђћѝџѳḶḸḺḼήόⱠⱢꞀꞇ
normal 570 ͱρᴨἼⱶ
normal 580 µƑƙƹƽǩǯʒʓʙάαβμϜбцӡᴋᴜḞḱḳḵὐὑὒὓὔὕὖὗάὺῠῡῢῦῧⱪꞣꟻ
normal 590 ϛЌКдлҍғҭӻԁԇᴃᴌᴛᴦᴪᵾꚍꝁꝈ
normal 600 ƛȳɏɐɣɤʋʌʎүұҳҷҹӌӯӱӳӵӽӿᴀᴠᴧṽṿẋẍẏẙỵỷỹἽⱴ
normal 610 ŉȣɁʀʁʧϷЗҎқҝҟӄӮӰӲӶԟᴅᴆᴙᴚṔṖⱣꜯꝐꝤꝦꝩꟼ
normal 620 ßøďŢŤŦŹŻŽƍƐơƬƮǎǒǝǟǡǫǭǿȁȃȅȇȍȏȚȧȩȫȭȯȱȲȾɇɎɘəɵʊʏΖΣΤσϐϑϙϵТѫҬҮҰӑӓӗәӛӧөӫԐᴏᴖᴗᴭᵿḁḕḗḙḛḝṍṏṑṓṪṬṮṰẎẚẟạảấầẩẫậắằẳẵặẹẻẽếềểễệọỏốồổỗộớờởỡợỴỶỸὀὁὂὃὄὅὸῨῩⱥⱺꙩꚌꜪꝻꞄ
normal 630 ȜɢϡъҔᵂᵐᵚᶬᶭₘꜮ
normal 640 ƀƃƅƌƎƞƥƧƩưƻƿǔǖǘǚǜǥǧǵǹȄȆȕȗȟȨɆɋɑɒɓɖɡɥɦɧɴʉϱϸϼЎУѮҏһӖԓԛᴟᴫᵷḃḅḇḋḍḏḑḓḔḖḘḚḜḡḣḥḧḩḫṅṇṉṋṕṗṠṢṤṦṨṳṵṷṹṻẖẸẺẼẾỀỂỄỆụủứừửữựἠἡἢἣἤἥἦἧἺἻὴᾐᾑᾒᾓᾔᾕᾖᾗῂῃῆῇῤῥⱨⱾꙄꚕꜧꝑꝗꝥꝧꞃꞡꞥꞨ
normal 650 ɲɳͳͷΞφϚҘӞӣӥᴎᵆ
normal 660 ƤǨɸʜʫͰϏϕϞϟϻБЛЬӃԍḰḲḴἀἁἂἃἄἅἆἇὰᾀᾁᾂᾃᾄᾅᾆᾇᾰᾱᾲᾳᾴᾶᾷῄⱩⱵⱷꝀꞢ
normal 670 ÀÁÂÃÄÅÈÉÊËÝÞĀĂĄĒĔĖĘĚĶŚŜŞŠŶŸƷƸƼǮǺȘɞʚʞʮʯΆΑΒΔΕΚΛΡΥΧΫϗϰЀЁЅАВЕРХЧжѵѷңӆӈӠᵽỲΆKÅꞑ
normal 680 ДѣҋҒӺԆꝆ
normal 690 ƂƄƋƔƵǍǞǠǷȀȂȤȦȺɃɅπмҌҲҶҸҺӊӋӐӒӴӼӾԀԥᴑᴒᴓḀḂḄḆṼṾẊẌẐẒẔẠẢẤẦẨẪẬẮẰẲẴẶἈἉᾈᾉᾸᾹᾼῬⱫⱯⱿꚋꚔꞍﬀﬅ
normal 700 ƇƦȐȒȢȻɌɗɠϒϔϹϾҀҩҪӬḈṘṚṜṞⱤꞦ
normal 710 ƆɮʛʪϽϿҚҜҞԞἎᾎꜩꜾꝋꝨ
normal 720 ψЄЏИЙПЭыԏᴁἘἙᾺꙫ
normal 730 ÇÐÑÙÚÛÜĆĈĊČĎĐĤĦŃŅŇŊŔŖŘŨŪŬŮŰŲŵƲƴɷʠΗΝΠЍНСЯҽҿẁẃẅ
normal 740 ĲƁǓǕǗǙǛȔȖȠɄЦᴝṲṴṶṸṺỤỦⱱꝒꞂ
normal 750 ƘƝƳǸͶΩюѥӢӤᴥṄṆṈṊἏᾏꞤ
normal 760 ƣȞΏФѻҢӇԒᴍḢḤḦḨḪῌΏⱧꜦ
normal 770 ƱḊḌḎḐḒẞỺἌᾌῼΩꞆ
normal 780 ÒÓÔÕÖØĜĞĠĢŌŎŐƉƓǤǦǴǾɝʨΌΘΟОѢѲҊӅӉӎԌԎḠΌꝓꞐꞠ
normal 790 ƏƟǈǑǪǬȌȎȪȬȮȰɊʘΈωώϘϴѧѪѴѶӘӚӦӨӪӹԚṌṎṐṒỌỎỐỒỔỖỘὙώΈⱭⱰꙨꚊꝖ
normal 800 ǌΦЪԤ
normal 810 шҵἍὈὨᾍᾨῈꝊꞪ
normal 820 Ɗɚʍњԝᴡẇẉẘꜹꜻꜽ
normal 830 ʦфщѭ
normal 840 ǇȡΉΜΨϖМѡѿҡἨἩὠὡὢὣὤὥὦὧὼᾘᾙᾠᾡᾢᾣᾤᾥᾦᾧΉῲῳῴῶῷ
normal 850 ȵʩϓὉὩᾩῪꙕꙗ
normal 860 ƯɶΎЋѰҠỨỪỬỮỰΎꙪ
normal 870 ͲϠϺЂԅԗḾṀṂⱮꟽﬆ
normal 880 ѦѱҥҨἊἋᾊᾋꙮꜨ
normal 890 æǽЫӍӸ
normal 900 ԃԖἜὟ
normal 910 љѹҗӂӝԡꙑꙥ
normal 920 ƠШҧԣỚỜỞỠỢꙣꟺ
normal 930 ǋЖἝὮᾮῺ
normal 940 ǊЩѠѾҴἮὌᾞῊ
normal 950 œŴƢѤҼҾᴞẀẂẄἯὬᾟᾬῸ
normal 960 ѺԉὯᾯꜼ
normal 970 ԋἚὍⱳﬃﬄ
normal 980 ƜǢɯɰɱӔԄᵫḿṁṃἛὭᾭꙖꜸꜺ
normal 990 ƕǣӕԙԜᴂẆẈꜳꜵꜷ
normal 1000 ÆŒǼȸȹѸԕὛ
normal 1010 ЊЮѩԂꙧ
normal 1020 ʣʥҤὝꙭꚙꝏ
normal 1030 ѬѽᴔἬᾜꙍꙐ
normal 1040 Ԙ
normal 1060 ʤЉἭᾝ
normal 1070 ꙢꙤ
normal 1080 ҖӁӜԈꙔ
normal 1090 ҦԠԢἪἫὪᾚᾛᾪ
normal 1100 ὊὋὫᾫ
normal 1120 ǶԊ
normal 1130 Ⱳ
normal 1150 Ꜷ
normal 1160 ǆǳѨ
normal 1170 Ԕ
normal 1180 ѼꙌꙦ
normal 1200 ꟿ
normal 1210 Ꜵ
normal 1250 Ꜳ
normal 1300 ǅǲ
normal 1360 ꙬꚘꝎ
normal 1430 ǄǱ
bold 220 ʲˡᵎᵢⁱₗⱼ
bold 240 ᴵᴶ
bold 280 ÌÍÎÏìíîïĨĩĪīĬĭĮįİıĵĺļłſΐΙΪίιϊІЇіј
bold 290 їᶥ
bold 310 ʹˈˌʹꞌ
bold 320 ʳʴʵᵣ
bold 330 ᶩᶪ
bold 340 ţŧțˆˇˉːˑ
bold 350 ǐǰȉȋȷɉɟɭʝϳӏᴉᶡᶤᶦᶧḭḯḷḹḻḽỉịꞁ
bold 370 ªºƚʾʿˀˁˤⱡ
bold 380 ǀǃǏȈȊɈʻʼʽͿӀᶠᶫḬḮỈỊῘῙꟾ
bold 390 ľŕŗřƗˢᵋᵌᵗᶟᶵἰἱἲἳἴἵἶἷὶίῐῑῒΐῖῗₛₜ
bold 400 ᵼᶴᶸⁿꜣ
bold 410 ᴸᵡᵪ
bold 420 ʃʶʸгѓᵓᶜᶝᶻ
bold 430 ˠᵀᵞᵧᶳᶿ
bold 440 ƖʄᴱᴲᵟᶨḟẛẜẝꙆ
bold 450 ɩˣξτґᶰₓꙇꜢ
bold 460 ʰʱέζᵃᵄᵑᵘᵝᵤᵦᵨᶣᶹᶾₐₕₙꞋ
bold 470 ᴯᴾᵙᵜᶽ
bold 480 ŀťƫƭʇʈΊεᴮᵅᵇᵈᵉᵊᵍᵖᶛᶢṫṭṯṱẗₑₔₚⱦꝼꞅ
bold 490 тҐᴬᴷᴿᵏᵒᵔᵕᶞᶱἸἹₒₖ
bold 500 źżžȑȓȴɍɼɽˊˋˍˎˏˬͺϝзᴊᵠᵩᶷṙṛṝṟιꞧ
bold 510 кќᴽᵛᵥᶺ
bold 520 ȶʭςᴕᴳᵁᶅ
bold 530 ʺӷᴰᴴᴺᴻᵸᶼ
bold 540 ɹɺʟᴤᴼⱹꜭꝉ
bold 550 ǂɜɨɪͼͽθᵻᶲꜤꜥꜬꜿꝇ
bold 560 àáâãäåçèéêëýÿāăąćĉċčēĕėęěĳĴķĸśŝşšŷƒƪǻșɛɫʆγκλνЈаесухэѐёєѕўѯԑᴇᴈᴘᴩỳἐἑἒἓἔἕὲέⱻꜫꜰꞇ
bold 570 ͱЃГᶮᶯΊⱶ
bold 580 µƾʔʕʖʗʡʢχ
bold 590 ƶƺǯȥɀΰυϋύчяғҙҭӟӻᴌᴛᴢᴦᵾᶶẑẓẕⱬꚍ
bold 600 ƈƛƨȼȿɔɕɾɿʂʬʷͻΣϛϲҁҫӭᴄᴐḉṡṣṥṧṩↄꙅꜱꞩ
bold 610 ȝʅΓβδЌКнпџԁᴃἾἿꜯꝩ
bold 620 ßðñòóôõöøùúûüþđĝğġģĥħĹĻĽĿŁńņňŋōŏőŢŤŦũūŭůűųŹŻŽǿȚɂΖΤάήαημορόТбвийорцьђћѝѳҍᵿꝻꞄﬁﬂ
bold 630 ɢϡЎЗУӄᴹῚꜮ
bold 640 ȽɤʙдлӶᴜḶḸḺḼⱠⱢꞀ
bold 650 ƹƽɣɻʀʁʒʓΞϵҳӡӽӿᴙᴚᴣẋẍỻ
bold 660 ǁȣȳɏʌʎˮϐϟүұӯӱӳԍᴀᴠᴧṽṿẏẙỵỷỹⱴꝀ
bold 670 ÈÉÊËÝÞĒĔĖĘĚŚŜŞŠŶŸƙǩȘʋΕΛΡΥΧΫϑЀЁЅЕРХҕᴋᵐᵚᶬᶭḱḳḵỲₘⱪꞣ
bold 680 ǎǝǟǡȁȃȅȇȧȩɇɐɘəʮҒқҝҟӑӓӗәӛӺԟᴅᴆḁḕḗḙḛḝẚạảấầẩẫậắằẳẵặẹẻẽếềểễệὐὑὒὓὔὕὖὗὺύῠῡῢΰῦῧⱥ
bold 690 ƍƎƑơƩƮǉǒǫǭȄȆȍȏȨȫȭȯȱȾɆɵʑσϙϜѫҬҷҹӌӖӧөӫӵᴏᴑᴒᴓᴖᴗᴭḔḖḘḚḜḞṍṏṑṓṪṬṮṰẟẸẺẼẾỀỂỄỆọỏốồổỗộớờởỡợἀἁἂἃἄἅἆἇὀὁὂὃὄὅὰάὸόᾀᾁᾂᾃᾄᾅᾆᾇᾰᾱᾲᾳᾴᾶᾷⱺꙩꚌꝁꝈꟻ
bold 700 ƐƻȜɬʐʜͰѮѵѷӈԇԐᴟᴨᵂⱵꜪꞎ
bold 710 ŉƬɴʛͷϞϽϿЛЧжӣӥᴎꜾꝨ
bold 720 ďƀƃƅƌƞƥưƿǔǖǘǚǜǥǧǵǹȕȗȟɑɒɓɖɡɥɦɧɲΔφϱϸϼЄЏБДИЙПЬЭЯҏҘһӞԛᵆᵷḃḅḇḋḍḏḑḓḡḣḥḧḩḫṅṇṉṋṕṗṳṵṷṹṻẖụủứừửữựἠἡἢἣἤἥἦἧἼὴήᾐᾑᾒᾓᾔᾕᾖᾗῂῃῄῆῇῤῥⱨꚕꜧꝑꝗꝥꝧꞃꞡꞥ
bold 730 ÀÁÂÃÄÅÇÐÑÙÚÛÜĀĂĄĆĈĊČĎĐĤĦĶŃŅŇŊŔŖŘŨŪŬŮŰŲƧƵǺȤȲɎɷʏΆΑΒΗΚΝΠЍАВНСЦъҮҰṠṢṤṦṨẎẐẒẔỴỶỸῨῩⱫⱾⱿꙄꞨ
bold 740 ƆƇȻɞʚʞϚϷϹϻϾмѣҀҎҪӬԓᴝᴫḈṔṖἽⱣꝐꝤꝦꟼ
bold 750 ϒϔϗϰᴥᵽ
bold 760 Ƌψ
bold 770 ƂƄɃʧπҌԀḂḄḆΩꞆꞑ
bold 780 ÒÓÔÕÖØĜĞĠĢŌŎŐŵƘƦƴƷƸƼǍǞǠǨǮǾȀȂȐȒȦȺɅɌʊʫΘΟϏОѲҚҲӃӐӒӠӮӰӲӼӾḀḰḲḴṘṚṜṞṼṾẁẃẅẊẌẠẢẤẦẨẪẬẮẰẲẴẶἈἉἺᾈᾉᾸᾹᾼKÅⱤⱩⱯⱱꞢꞦ
bold 790 ĲƤǷɁʯᴪἻⱷꚋ
bold 800 ƔƳɋɗɠɳɸʠϕἘἙΆ
bold 810 ȢΨΩҋҔңҶҸҺҽҿӆӊӋӴԏԥꚔꞍﬅ
bold 820 ƁƲǓǕǗǙǛȔȖɄɝҜҞԞᴍṲṴṶṸṺỤỦꝋﬀ
bold 830 ƓǤǦǴΌΦԆḠꞠ
bold 840 ƉƝǸȞȠͳͶΏΜМшѥѧҡӇӢӤԌԒᴁḊḌḎḐḒḢḤḦḨḪṄṆṈṊἎᾎῌῬꜦꞂꞤ
bold 850 ƏɮωώщѢӘӚꝆ
bold 860 ƟƯƱǑǪǬȌȎȪȬȮȰʘΈϘϴФыюѪѴѶҩӦӨӪԚṌṎṐṒỌỎỐỒỔỖỘỨỪỬỮỰἏᾏΈῼꙨꜩꝖ
bold 870 ȡȵɊʪϖЪѡѻѿὠὡὢὣὤὥὦὧὼώᾠᾡᾢᾣᾤᾥᾦᾧῲῳῴῶῷⱭⱰꙫ
bold 880 ƊɚЋфҥᾺ
bold 890 æǽЂꞪ
bold 900 ԃẞὈΌΏ
bold 910 ɶΉЖњӹὨᾨ
bold 920 ƠƣϠԅỚỜỞỠỢꙥꝊ
bold 930 ʉʍʨΎԝᴡẇẉẘῈꙣꜹꜻꜽꞐ
bold 940 ӎԎἌὉὙᾌꝓ
bold 950 œŴᴞẀẂẄἨᾘꝒ
bold 960 ҊҢҨӅӉԤỺἩὩᾙᾩⱧꙗ
bold 970 љἍᾍꙮꚊ
bold 980 ǈʦЫԗᵫΎꙕ
bold 990 ϓ
bold 1000 ÆŒǼϺѦҗӂӝḾṀṂⱮꟽ
bold 1010 ǇШѭҵΉꙧ
bold 1020 ЩѤҠҧԉԋԙԣﬆ
bold 1030 ʩͲҼҾἜὮᾮῪꙑ
bold 1040 ЮӸꙪꜨꜼ
bold 1050 ƕƜǣɯɰɱѹӕᴂḿṁṃἊἋὟᾊᾋ
bold 1060 ǌԡἝἮὌᾞⱳꜳꜷ
bold 1070 ЊѱԕԖἯᾟῸꜵꟺ
bold 1080 ѰѺὬὯᾬᾯꜸꜺ
bold 1090 ƢǢȸȹӔԘὍῊῺꙢ
bold 1100 ЉѠѾᴔἚἛꙖꙤ
bold 1110 ҤԜẆẈὭᾭꙭꚙꝏ
bold 1120 ҴӍԄﬃﬄ
bold 1130 ѩ
bold 1150 Ѹ
bold 1160 ʣʥԂ
bold 1180 ǋѽἬᾜꙍꙔ
bold 1190 Ὓ
bold 1200 Ὕ
bold 1210 ǊἭᾝ
bold 1220 ʤꜶ
bold 1230 ҖӁӜὊὋⱲ
bold 1240 ѬꙐ
bold 1250 ԈἫὪᾛᾪ
bold 1260 ἪὫᾚᾫ
bold 1270 ԠꙦ
bold 1280 ҦԢ
bold 1290 ǶԊԔꜴ
bold 1300 ǆǳ
bold 1330 ꟿ
bold 1350 Ꜳ
bold 1360 Ѩ
bold 1410 ѼꙌꙬꚘꝎ
bold 1420 ǅǲ
bold 1560 ǄǱ
