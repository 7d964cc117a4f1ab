{"seed":2,"colony":{"animals":[{"genes":{"hue":188,"tentacles":18,"speed":2,"thrift":3,"calm":2},"born":0,"stage":"medusa","age":720,"stage_age":299,"reserves":9614,"stress":0,"worry":"stirring","ripeness":0,"buds":0,"chapters":[{"stage":"larva","age":0,"reserves":4000,"stress":0,"worry":"stirring"},{"stage":"polyp","age":90,"reserves":3820,"stress":0,"worry":"stirring"},{"stage":"ephyra","age":301,"reserves":4682,"stress":0,"worry":"stirring"},{"stage":"medusa","age":421,"reserves":4362,"stress":0,"worry":"stirring"}]},{"genes":{"hue":188,"tentacles":18,"speed":2,"thrift":3,"calm":2},"parent":0,"born":180,"stage":"medusa","age":540,"stage_age":420,"reserves":9616,"stress":0,"worry":"stirring","ripeness":0,"buds":0,"chapters":[{"stage":"ephyra","age":0,"reserves":2500,"stress":0,"worry":"stirring"},{"stage":"medusa","age":120,"reserves":3740,"stress":0,"worry":"stirring"}]},{"genes":{"hue":188,"tentacles":18,"speed":2,"thrift":3,"calm":2},"parent":0,"born":240,"stage":"medusa","age":480,"stage_age":360,"reserves":9820,"stress":0,"worry":"stirring","ripeness":0,"buds":0,"chapters":[{"stage":"ephyra","age":0,"reserves":2500,"stress":0,"worry":"stirring"},{"stage":"medusa","age":120,"reserves":3740,"stress":0,"worry":"stirring"}]}],"age":720},"bodies":[{"position":{"x":98.0389954215774,"y":244.8645357516421},"velocity":{"x":1.023070777610937,"y":1.0210084584512344},"lean":0.4885655622968369},{"position":{"x":538.6040129082518,"y":222.04239781100588},"velocity":{"x":1.7014319283287775,"y":0.7049753572060079},"lean":0.5922617201247767},{"position":{"x":409.24831143309024,"y":156.062852547721},"velocity":{"x":1.8096426499807416,"y":-0.042155635164123},"lean":0.45530909904908995}],"food":{"morsels":[{"dish":"plankton","position":{"x":643.7328274929737,"y":179.84475948889087},"age":329},{"dish":"plankton","position":{"x":929.9251564949479,"y":159.57442910857884},"age":317},{"dish":"plankton","position":{"x":594.1072625897315,"y":93.69935524193468},"age":314},{"dish":"plankton","position":{"x":129.8111689042244,"y":93.46430451552982},"age":312},{"dish":"plankton","position":{"x":874.6273955229022,"y":261.5650706294262},"age":305},{"dish":"plankton","position":{"x":163.48382405460418,"y":92.89821048553198},"age":301},{"dish":"plankton","position":{"x":601.4867800188289,"y":120.94118741252896},"age":300},{"dish":"plankton","position":{"x":676.3097662367084,"y":360.8279409582626},"age":299},{"dish":"plankton","position":{"x":838.9351450829743,"y":375.5296750708049},"age":295},{"dish":"plankton","position":{"x":733.3107133479091,"y":205.24968749547082},"age":287},{"dish":"plankton","position":{"x":573.6130664243775,"y":115.90115092963941},"age":285},{"dish":"plankton","position":{"x":936.465317299981,"y":393.6884741972883},"age":282},{"dish":"plankton","position":{"x":710.9478570662347,"y":169.46270585036515},"age":277},{"dish":"plankton","position":{"x":434.47865752265926,"y":211.41405970348922},"age":276},{"dish":"plankton","position":{"x":648.6579392927714,"y":292.38511923709734},"age":270},{"dish":"plankton","position":{"x":706.0480815549204,"y":190.72369110791425},"age":266},{"dish":"plankton","position":{"x":843.0624829614007,"y":276.0434629528111},"age":265},{"dish":"plankton","position":{"x":916.8872829527324,"y":324.79895987173734},"age":257},{"dish":"plankton","position":{"x":649.0495708935372,"y":388.41931456870464},"age":255},{"dish":"plankton","position":{"x":423.58246728645037,"y":359.74942692395535},"age":252},{"dish":"plankton","position":{"x":601.2552483985114,"y":197.97036569199196},"age":251},{"dish":"plankton","position":{"x":802.1021459496246,"y":253.72715615270306},"age":250},{"dish":"plankton","position":{"x":683.9892903956553,"y":375.2505399824651},"age":248},{"dish":"plankton","position":{"x":924.4651877250634,"y":330.85067447026756},"age":247},{"dish":"plankton","position":{"x":802.8626469477157,"y":216.74871357748415},"age":228},{"dish":"plankton","position":{"x":697.2619270957193,"y":174.62358558906578},"age":225},{"dish":"plankton","position":{"x":653.3429537742511,"y":206.69971511273084},"age":221},{"dish":"plankton","position":{"x":774.1257722080426,"y":292.44707970774635},"age":217},{"dish":"plankton","position":{"x":886.1810117175409,"y":295.9053040282737},"age":215},{"dish":"plankton","position":{"x":541.7229817932448,"y":203.5139930343359},"age":210},{"dish":"plankton","position":{"x":784.7638335263846,"y":235.73680715009112},"age":205},{"dish":"plankton","position":{"x":368.0071703893861,"y":313.96960666077626},"age":204},{"dish":"plankton","position":{"x":600.3104759644314,"y":214.91554258098844},"age":193},{"dish":"plankton","position":{"x":113.66751466486737,"y":87.67067139542488},"age":190},{"dish":"plankton","position":{"x":784.1847521627327,"y":245.22431380177798},"age":189},{"dish":"plankton","position":{"x":446.4147421735174,"y":368.92882175955725},"age":186},{"dish":"plankton","position":{"x":899.6254506164076,"y":143.97997648979455},"age":178},{"dish":"plankton","position":{"x":269.0050951152313,"y":261.80192250618836},"age":177},{"dish":"plankton","position":{"x":667.9996048291387,"y":372.5331419799603},"age":171},{"dish":"plankton","position":{"x":91.3863645608082,"y":74.37954308672711},"age":169},{"dish":"plankton","position":{"x":563.0941125938596,"y":213.1174243063722},"age":164},{"dish":"plankton","position":{"x":145.29124177152363,"y":209.97190306556888},"age":160},{"dish":"plankton","position":{"x":763.77846774399,"y":322.9498147822238},"age":154},{"dish":"plankton","position":{"x":743.329970297919,"y":231.63920755041738},"age":152},{"dish":"plankton","position":{"x":426.20988596756644,"y":309.71055849681284},"age":148},{"dish":"plankton","position":{"x":223.31742520859711,"y":205.48444134239395},"age":147},{"dish":"plankton","position":{"x":488.11690966658443,"y":378.82210148227546},"age":138},{"dish":"plankton","position":{"x":296.1778562817108,"y":232.4918349067225},"age":133},{"dish":"plankton","position":{"x":409.8988075992641,"y":247.7666527356184},"age":132},{"dish":"plankton","position":{"x":857.6997309482426,"y":302.0833248415113},"age":130},{"dish":"plankton","position":{"x":456.609631927895,"y":376.8074926116449},"age":127},{"dish":"plankton","position":{"x":559.323598799715,"y":351.43245773090746},"age":125},{"dish":"plankton","position":{"x":284.13733828640136,"y":69.90533632030615},"age":124},{"dish":"plankton","position":{"x":537.4878894993604,"y":356.0060485516862},"age":120},{"dish":"plankton","position":{"x":590.3541402381242,"y":151.06046500885452},"age":119},{"dish":"plankton","position":{"x":895.4558181178164,"y":156.72660117093295},"age":118},{"dish":"plankton","position":{"x":679.7574655032116,"y":96.90732117651869},"age":115},{"dish":"plankton","position":{"x":810.5546287581383,"y":241.9270906418831},"age":111},{"dish":"plankton","position":{"x":654.7786074942283,"y":254.87446885359705},"age":108},{"dish":"plankton","position":{"x":625.694656401976,"y":145.97039549350055},"age":102},{"dish":"plankton","position":{"x":166.90905095168984,"y":222.13911571573658},"age":101},{"dish":"plankton","position":{"x":259.3461007007869,"y":332.3798002395225},"age":90},{"dish":"plankton","position":{"x":278.11261520198025,"y":91.57951951198113},"age":87},{"dish":"plankton","position":{"x":273.79099547965797,"y":212.2455740249318},"age":83},{"dish":"plankton","position":{"x":660.5336321681954,"y":231.44329368347422},"age":82},{"dish":"plankton","position":{"x":105.90571559543028,"y":379.7507675963444},"age":80},{"dish":"plankton","position":{"x":775.5065716637245,"y":112.06724995789776},"age":78},{"dish":"plankton","position":{"x":487.22527805109854,"y":348.8536220078585},"age":68},{"dish":"plankton","position":{"x":614.7103599867488,"y":134.4641412570611},"age":67},{"dish":"plankton","position":{"x":389.1172724759286,"y":104.30475272674737},"age":64},{"dish":"plankton","position":{"x":212.16994059152586,"y":71.88529012016163},"age":63},{"dish":"plankton","position":{"x":602.959309264627,"y":377.05571487022775},"age":62},{"dish":"plankton","position":{"x":806.9967366990102,"y":274.48038274494996},"age":61},{"dish":"plankton","position":{"x":682.5178371559579,"y":132.35602573960608},"age":57},{"dish":"plankton","position":{"x":752.7524752303332,"y":77.01600214333138},"age":56},{"dish":"plankton","position":{"x":765.4010131910001,"y":255.45825480890633},"age":51},{"dish":"plankton","position":{"x":536.6357033968311,"y":93.08061704875757},"age":48},{"dish":"plankton","position":{"x":607.9582311862076,"y":315.21519845412445},"age":45},{"dish":"plankton","position":{"x":631.047077604163,"y":237.66276600801558},"age":41},{"dish":"plankton","position":{"x":472.96447603301755,"y":365.645738735685},"age":39},{"dish":"plankton","position":{"x":686.75452230214,"y":183.4731556968438},"age":35},{"dish":"plankton","position":{"x":841.4532828198766,"y":341.474253266734},"age":28},{"dish":"plankton","position":{"x":273.0986248968268,"y":274.1562916071066},"age":27},{"dish":"plankton","position":{"x":275.528490368844,"y":279.1573418424472},"age":26},{"dish":"plankton","position":{"x":545.4733723218542,"y":193.06671128222524},"age":23},{"dish":"plankton","position":{"x":219.2481409361641,"y":355.8487738859052},"age":17},{"dish":"plankton","position":{"x":492.797492882474,"y":324.8822594491056},"age":16},{"dish":"plankton","position":{"x":756.0203622783655,"y":261.899917515932},"age":14},{"dish":"plankton","position":{"x":587.943041706347,"y":66.78766716823137},"age":9},{"dish":"plankton","position":{"x":197.46325064240528,"y":292.7238970345561},"age":6},{"dish":"plankton","position":{"x":574.177753760919,"y":69.8404645549985},"age":5}]},"water":{"gusts":[]},"meals":5}
