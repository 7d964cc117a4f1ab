{"seed":1,"colony":{"animals":[{"genes":{"hue":42,"tentacles":12,"speed":3,"thrift":1,"calm":3},"born":0,"stage":"polyp","age":5050,"stage_age":1144,"reserves":1183,"stress":0,"worry":"hunger","ripeness":0,"buds":2,"chapters":[{"stage":"larva","age":0,"reserves":4000,"stress":0,"worry":"stirring"},{"stage":"polyp","age":90,"reserves":3820,"stress":0,"worry":"stirring"},{"stage":"ephyra","age":301,"reserves":4682,"stress":0,"worry":"stirring"},{"stage":"medusa","age":421,"reserves":5682,"stress":0,"worry":"stirring"},{"stage":"shrinking","age":876,"reserves":8072,"stress":7020,"worry":"heat"},{"stage":"blob","age":966,"reserves":6272,"stress":7020,"worry":"heat"},{"stage":"polyp","age":1026,"reserves":5072,"stress":0,"worry":"heat"},{"stage":"ephyra","age":1687,"reserves":8350,"stress":0,"worry":"heat"},{"stage":"medusa","age":1807,"reserves":7270,"stress":0,"worry":"heat"},{"stage":"shrinking","age":2130,"reserves":5742,"stress":7108,"worry":"stirring"},{"stage":"blob","age":2220,"reserves":3942,"stress":7108,"worry":"stirring"},{"stage":"polyp","age":2280,"reserves":2742,"stress":0,"worry":"stirring"},{"stage":"ephyra","age":3124,"reserves":8854,"stress":0,"worry":"stirring"},{"stage":"medusa","age":3244,"reserves":9334,"stress":0,"worry":"stirring"},{"stage":"shrinking","age":3756,"reserves":5146,"stress":7020,"worry":"heat"},{"stage":"blob","age":3846,"reserves":3346,"stress":7020,"worry":"heat"},{"stage":"polyp","age":3906,"reserves":2146,"stress":0,"worry":"heat"}]},{"genes":{"hue":42,"tentacles":12,"speed":3,"thrift":1,"calm":3},"parent":0,"born":180,"stage":"polyp","age":4709,"stage_age":953,"reserves":0,"stress":0,"worry":"hunger","ripeness":0,"buds":1,"chapters":[{"stage":"ephyra","age":0,"reserves":2500,"stress":0,"worry":"stirring"},{"stage":"medusa","age":120,"reserves":4020,"stress":0,"worry":"stirring"},{"stage":"shrinking","age":696,"reserves":7076,"stress":7020,"worry":"heat"},{"stage":"blob","age":786,"reserves":5276,"stress":7020,"worry":"heat"},{"stage":"polyp","age":846,"reserves":4076,"stress":0,"worry":"heat"},{"stage":"ephyra","age":1443,"reserves":4282,"stress":0,"worry":"heat"},{"stage":"medusa","age":1563,"reserves":3722,"stress":0,"worry":"heat"},{"stage":"shrinking","age":2009,"reserves":4212,"stress":7157,"worry":"stirring"},{"stage":"blob","age":2099,"reserves":2412,"stress":7157,"worry":"stirring"},{"stage":"polyp","age":2159,"reserves":1212,"stress":0,"worry":"stirring"},{"stage":"ephyra","age":2883,"reserves":4364,"stress":0,"worry":"hunger"},{"stage":"medusa","age":3003,"reserves":4324,"stress":0,"worry":"hunger"},{"stage":"shrinking","age":3606,"reserves":4630,"stress":8370,"worry":"heat"},{"stage":"blob","age":3696,"reserves":2830,"stress":8370,"worry":"heat"},{"stage":"polyp","age":3756,"reserves":1630,"stress":0,"worry":"heat"}]},{"genes":{"hue":42,"tentacles":12,"speed":3,"thrift":1,"calm":3},"parent":0,"born":240,"stage":"polyp","age":4810,"stage_age":1144,"reserves":2204,"stress":0,"worry":"cold","ripeness":0,"buds":2,"chapters":[{"stage":"ephyra","age":0,"reserves":2500,"stress":0,"worry":"stirring"},{"stage":"medusa","age":120,"reserves":4540,"stress":0,"worry":"stirring"},{"stage":"shrinking","age":636,"reserves":7516,"stress":7020,"worry":"heat"},{"stage":"blob","age":726,"reserves":5716,"stress":7020,"worry":"heat"},{"stage":"polyp","age":786,"reserves":4516,"stress":0,"worry":"heat"},{"stage":"ephyra","age":1502,"reserves":4484,"stress":0,"worry":"heat"},{"stage":"medusa","age":1622,"reserves":3924,"stress":0,"worry":"heat"},{"stage":"shrinking","age":2111,"reserves":4394,"stress":8338,"worry":"stirring"},{"stage":"blob","age":2201,"reserves":2594,"stress":8338,"worry":"stirring"},{"stage":"polyp","age":2261,"reserves":1394,"stress":0,"worry":"stirring"},{"stage":"ephyra","age":3062,"reserves":9192,"stress":0,"worry":"stirring"},{"stage":"medusa","age":3182,"reserves":9152,"stress":0,"worry":"stirring"},{"stage":"shrinking","age":3516,"reserves":7812,"stress":7020,"worry":"heat"},{"stage":"blob","age":3606,"reserves":6012,"stress":7020,"worry":"heat"},{"stage":"polyp","age":3666,"reserves":4812,"stress":0,"worry":"heat"}]},{"genes":{"hue":42,"tentacles":12,"speed":3,"thrift":1,"calm":3},"parent":0,"born":1500,"stage":"polyp","age":3035,"stage_age":629,"reserves":0,"stress":0,"worry":"hunger","ripeness":0,"buds":0,"chapters":[{"stage":"ephyra","age":0,"reserves":2500,"stress":0,"worry":"stirring"},{"stage":"medusa","age":120,"reserves":7220,"stress":0,"worry":"stirring"},{"stage":"shrinking","age":814,"reserves":6632,"stress":7013,"worry":"stirring"},{"stage":"blob","age":904,"reserves":4832,"stress":7013,"worry":"stirring"},{"stage":"polyp","age":964,"reserves":3632,"stress":0,"worry":"stirring"},{"stage":"ephyra","age":1741,"reserves":5078,"stress":0,"worry":"stirring"},{"stage":"medusa","age":1861,"reserves":3998,"stress":0,"worry":"stirring"},{"stage":"shrinking","age":2256,"reserves":4922,"stress":7020,"worry":"heat"},{"stage":"blob","age":2346,"reserves":3122,"stress":7020,"worry":"heat"},{"stage":"polyp","age":2406,"reserves":1922,"stress":0,"worry":"heat"}]},{"genes":{"hue":42,"tentacles":12,"speed":3,"thrift":1,"calm":3},"parent":1,"born":1502,"stage":"medusa","age":804,"stage_age":684,"reserves":0,"stress":3078,"worry":"hunger","ripeness":0,"buds":0,"chapters":[{"stage":"ephyra","age":0,"reserves":2500,"stress":0,"worry":"stirring"},{"stage":"medusa","age":120,"reserves":2460,"stress":0,"worry":"stirring"}]},{"genes":{"hue":42,"tentacles":12,"speed":3,"thrift":1,"calm":3},"parent":1,"born":1562,"stage":"medusa","age":764,"stage_age":644,"reserves":0,"stress":3078,"worry":"hunger","ripeness":0,"buds":0,"chapters":[{"stage":"ephyra","age":0,"reserves":2500,"stress":0,"worry":"stirring"},{"stage":"medusa","age":120,"reserves":1940,"stress":0,"worry":"stirring"}]},{"genes":{"hue":42,"tentacles":12,"speed":3,"thrift":1,"calm":3},"parent":0,"born":1566,"stage":"medusa","age":787,"stage_age":667,"reserves":0,"stress":3078,"worry":"hunger","ripeness":0,"buds":0,"chapters":[{"stage":"ephyra","age":0,"reserves":2500,"stress":0,"worry":"stirring"},{"stage":"medusa","age":120,"reserves":2460,"stress":0,"worry":"stirring"}]},{"genes":{"hue":42,"tentacles":12,"speed":3,"thrift":1,"calm":3},"parent":2,"born":1621,"stage":"medusa","age":748,"stage_age":628,"reserves":0,"stress":3078,"worry":"hunger","ripeness":0,"buds":0,"chapters":[{"stage":"ephyra","age":0,"reserves":2500,"stress":0,"worry":"stirring"},{"stage":"medusa","age":120,"reserves":2460,"stress":0,"worry":"stirring"}]},{"genes":{"hue":42,"tentacles":12,"speed":3,"thrift":1,"calm":3},"parent":2,"born":1681,"stage":"medusa","age":519,"stage_age":399,"reserves":0,"stress":3420,"worry":"hunger","ripeness":0,"buds":0,"chapters":[{"stage":"ephyra","age":0,"reserves":2500,"stress":0,"worry":"stirring"},{"stage":"medusa","age":120,"reserves":1420,"stress":0,"worry":"stirring"}]},{"genes":{"hue":42,"tentacles":12,"speed":3,"thrift":1,"calm":3},"parent":1,"born":2940,"stage":"polyp","age":1645,"stage_age":679,"reserves":0,"stress":0,"worry":"hunger","ripeness":0,"buds":0,"chapters":[{"stage":"ephyra","age":0,"reserves":2500,"stress":0,"worry":"stirring"},{"stage":"medusa","age":120,"reserves":6180,"stress":0,"worry":"stirring"},{"stage":"shrinking","age":816,"reserves":5808,"stress":7020,"worry":"heat"},{"stage":"blob","age":906,"reserves":4008,"stress":7020,"worry":"heat"},{"stage":"polyp","age":966,"reserves":2808,"stress":0,"worry":"heat"}]},{"genes":{"hue":42,"tentacles":12,"speed":3,"thrift":1,"calm":3},"parent":0,"born":2949,"stage":"polyp","age":2101,"stage_age":1144,"reserves":2324,"stress":0,"worry":"cold","ripeness":23,"buds":0,"chapters":[{"stage":"ephyra","age":0,"reserves":2500,"stress":0,"worry":"stirring"},{"stage":"medusa","age":120,"reserves":2460,"stress":0,"worry":"stirring"},{"stage":"shrinking","age":807,"reserves":7732,"stress":7020,"worry":"heat"},{"stage":"blob","age":897,"reserves":5932,"stress":7020,"worry":"heat"},{"stage":"polyp","age":957,"reserves":4732,"stress":0,"worry":"heat"}]},{"genes":{"hue":42,"tentacles":12,"speed":3,"thrift":1,"calm":3},"parent":1,"born":3002,"stage":"medusa","age":888,"stage_age":768,"reserves":0,"stress":10000,"worry":"hunger","ripeness":0,"buds":0,"chapters":[{"stage":"ephyra","age":0,"reserves":2500,"stress":0,"worry":"stirring"},{"stage":"medusa","age":120,"reserves":3500,"stress":0,"worry":"stirring"}]},{"genes":{"hue":42,"tentacles":12,"speed":3,"thrift":1,"calm":3},"parent":0,"born":3009,"stage":"polyp","age":2041,"stage_age":1144,"reserves":3024,"stress":0,"worry":"cold","ripeness":50,"buds":0,"chapters":[{"stage":"ephyra","age":0,"reserves":2500,"stress":0,"worry":"stirring"},{"stage":"medusa","age":120,"reserves":1420,"stress":0,"worry":"stirring"},{"stage":"shrinking","age":747,"reserves":6832,"stress":7020,"worry":"heat"},{"stage":"blob","age":837,"reserves":5032,"stress":7020,"worry":"heat"},{"stage":"polyp","age":897,"reserves":3832,"stress":0,"worry":"heat"}]},{"genes":{"hue":42,"tentacles":12,"speed":3,"thrift":1,"calm":3},"parent":3,"born":3060,"stage":"medusa","age":556,"stage_age":436,"reserves":0,"stress":6601,"worry":"hunger","ripeness":0,"buds":0,"chapters":[{"stage":"ephyra","age":0,"reserves":2500,"stress":0,"worry":"stirring"},{"stage":"medusa","age":120,"reserves":1940,"stress":0,"worry":"stirring"}]},{"genes":{"hue":42,"tentacles":12,"speed":3,"thrift":1,"calm":3},"parent":2,"born":3064,"stage":"medusa","age":1986,"stage_age":425,"reserves":8144,"stress":250,"worry":"cold","ripeness":0,"buds":0,"chapters":[{"stage":"ephyra","age":0,"reserves":2500,"stress":0,"worry":"stirring"},{"stage":"medusa","age":120,"reserves":4540,"stress":0,"worry":"stirring"},{"stage":"shrinking","age":692,"reserves":5632,"stress":7020,"worry":"heat"},{"stage":"blob","age":782,"reserves":3832,"stress":7020,"worry":"heat"},{"stage":"polyp","age":842,"reserves":2632,"stress":0,"worry":"heat"},{"stage":"ephyra","age":1441,"reserves":4634,"stress":0,"worry":"heat"},{"stage":"medusa","age":1561,"reserves":5634,"stress":0,"worry":"heat"}]},{"genes":{"hue":42,"tentacles":12,"speed":3,"thrift":1,"calm":3},"parent":3,"born":3180,"stage":"polyp","age":1594,"stage_age":991,"reserves":0,"stress":0,"worry":"hunger","ripeness":0,"buds":1,"chapters":[{"stage":"ephyra","age":0,"reserves":2500,"stress":0,"worry":"stirring"},{"stage":"medusa","age":120,"reserves":1420,"stress":0,"worry":"stirring"},{"stage":"shrinking","age":453,"reserves":4729,"stress":7016,"worry":"heat"},{"stage":"blob","age":543,"reserves":2929,"stress":7016,"worry":"heat"},{"stage":"polyp","age":603,"reserves":1729,"stress":0,"worry":"heat"}]},{"genes":{"hue":42,"tentacles":12,"speed":3,"thrift":1,"calm":3},"parent":2,"born":3181,"stage":"polyp","age":1554,"stage_age":856,"reserves":0,"stress":0,"worry":"hunger","ripeness":0,"buds":1,"chapters":[{"stage":"ephyra","age":0,"reserves":2500,"stress":0,"worry":"stirring"},{"stage":"medusa","age":120,"reserves":1940,"stress":0,"worry":"stirring"},{"stage":"shrinking","age":548,"reserves":5793,"stress":7009,"worry":"heat"},{"stage":"blob","age":638,"reserves":3993,"stress":7009,"worry":"heat"},{"stage":"polyp","age":698,"reserves":2793,"stress":0,"worry":"heat"}]},{"genes":{"hue":42,"tentacles":12,"speed":3,"thrift":1,"calm":3},"parent":1,"born":4380,"stage":"medusa","age":670,"stage_age":550,"reserves":9730,"stress":250,"worry":"cold","ripeness":0,"buds":0,"chapters":[{"stage":"ephyra","age":0,"reserves":2500,"stress":0,"worry":"stirring"},{"stage":"medusa","age":120,"reserves":2460,"stress":0,"worry":"stirring"}]},{"genes":{"hue":42,"tentacles":12,"speed":3,"thrift":1,"calm":3},"parent":16,"born":4388,"stage":"medusa","age":662,"stage_age":542,"reserves":8298,"stress":250,"worry":"cold","ripeness":0,"buds":0,"chapters":[{"stage":"ephyra","age":0,"reserves":2500,"stress":0,"worry":"stirring"},{"stage":"medusa","age":120,"reserves":2980,"stress":0,"worry":"stirring"}]},{"genes":{"hue":42,"tentacles":12,"speed":3,"thrift":1,"calm":3},"parent":15,"born":4392,"stage":"medusa","age":658,"stage_age":538,"reserves":4202,"stress":250,"worry":"cold","ripeness":0,"buds":0,"chapters":[{"stage":"ephyra","age":0,"reserves":2500,"stress":0,"worry":"stirring"},{"stage":"medusa","age":120,"reserves":2980,"stress":0,"worry":"stirring"}]},{"genes":{"hue":42,"tentacles":12,"speed":3,"thrift":1,"calm":3},"parent":2,"born":4441,"stage":"medusa","age":609,"stage_age":489,"reserves":6546,"stress":250,"worry":"cold","ripeness":0,"buds":0,"chapters":[{"stage":"ephyra","age":0,"reserves":2500,"stress":0,"worry":"stirring"},{"stage":"medusa","age":120,"reserves":3500,"stress":0,"worry":"stirring"}]},{"genes":{"hue":42,"tentacles":12,"speed":3,"thrift":1,"calm":3},"parent":0,"born":4500,"stage":"medusa","age":550,"stage_age":430,"reserves":6810,"stress":250,"worry":"cold","ripeness":0,"buds":0,"chapters":[{"stage":"ephyra","age":0,"reserves":2500,"stress":0,"worry":"stirring"},{"stage":"medusa","age":120,"reserves":2460,"stress":0,"worry":"stirring"}]},{"genes":{"hue":42,"tentacles":12,"speed":3,"thrift":1,"calm":3},"parent":2,"born":4501,"stage":"medusa","age":549,"stage_age":429,"reserves":9390,"stress":250,"worry":"cold","ripeness":0,"buds":0,"chapters":[{"stage":"ephyra","age":0,"reserves":2500,"stress":0,"worry":"stirring"},{"stage":"medusa","age":120,"reserves":3500,"stress":0,"worry":"stirring"}]},{"genes":{"hue":42,"tentacles":12,"speed":3,"thrift":1,"calm":3},"parent":0,"born":4752,"stage":"medusa","age":298,"stage_age":178,"reserves":3562,"stress":768,"worry":"cold","ripeness":0,"buds":0,"chapters":[{"stage":"ephyra","age":0,"reserves":2500,"stress":0,"worry":"stirring"},{"stage":"medusa","age":120,"reserves":1420,"stress":0,"worry":"stirring"}]}],"age":5050},"bodies":[{"position":{"x":402,"y":508},"velocity":{"x":0,"y":0},"lean":-6.461374483502634e-30,"perch":6},{"position":{"x":766,"y":508},"velocity":{"x":0,"y":0},"lean":-7.168126157543713e-26,"perch":13},{"position":{"x":350,"y":508},"velocity":{"x":0,"y":0},"lean":-4.800395824608976e-30,"perch":5},{"position":{"x":246,"y":508},"velocity":{"x":0,"y":0},"lean":1.6257691155041131e-18,"perch":3},{"position":{"x":534.3832810284977,"y":224.9855936344392},"velocity":{"x":-1.5215463124810915,"y":0.08124444821561977},"lean":-0.6019744163584962},{"position":{"x":666.4000124710544,"y":332.24682348861285},"velocity":{"x":1.5012843234115287,"y":0.39525001517438074},"lean":0.5763736368864587},{"position":{"x":348.54225626844305,"y":145.55249905661634},"velocity":{"x":1.3226663992252021,"y":1.9033464515759984},"lean":0.6668362833899888},{"position":{"x":348.5537274054844,"y":261.39244697592954},"velocity":{"x":1.8067397626163824,"y":2.4620379864422093},"lean":0.33997262148332474},{"position":{"x":676.1070056232658,"y":164.71249666528237},"velocity":{"x":-2.9169888545981513,"y":0.2293968766728776},"lean":-0.3823452384151851},{"position":{"x":298,"y":508},"velocity":{"x":0,"y":0},"lean":-1.7748477182996492e-19,"perch":4},{"position":{"x":194,"y":508},"velocity":{"x":0,"y":0},"lean":-2.0178834744286178e-30,"perch":2},{"position":{"x":771.6416760268764,"y":450.80589178972343},"velocity":{"x":0.16612860265823803,"y":3.2606699586267855},"lean":0.1283486182988897},{"position":{"x":142,"y":508},"velocity":{"x":0,"y":0},"lean":9.283100208839617e-30,"perch":1},{"position":{"x":677.6138482058087,"y":155.77524750379482},"velocity":{"x":2.430809799166452,"y":-2.283483285927377},"lean":0.7306164114975378},{"position":{"x":736.2633433282715,"y":308.2399426608013},"velocity":{"x":-1.269368202182865,"y":-1.9988891063560292},"lean":-0.3994748167807458},{"position":{"x":610,"y":508},"velocity":{"x":0,"y":0},"lean":-2.353535960517957e-26,"perch":10},{"position":{"x":558,"y":508},"velocity":{"x":0,"y":0},"lean":2.660827192252258e-23,"perch":9},{"position":{"x":787.8091412296774,"y":251.1449766062186},"velocity":{"x":2.1683019195481075,"y":2.216929059511458},"lean":0.4448182977578678},{"position":{"x":283.1495279939707,"y":144.0007391730087},"velocity":{"x":0.7007390342811617,"y":-2.600205223281662},"lean":0.3738610471805401},{"position":{"x":578.8250310690468,"y":305.6507499276803},"velocity":{"x":-0.24903496269258757,"y":2.7246448386888207},"lean":-0.02544367746384335},{"position":{"x":194.477530929107,"y":83.13395062689828},"velocity":{"x":1.077251650079885,"y":-0.7589045595212655},"lean":0.43102549875235285},{"position":{"x":201.94853417134394,"y":194.5200637701349},"velocity":{"x":-1.744032499425889,"y":-0.3303721593180412},"lean":0.1337681869363537},{"position":{"x":329.55045045130845,"y":323.4424182622517},"velocity":{"x":-0.08772914003243998,"y":-1.8024892807102417},"lean":0.4960828994721068},{"position":{"x":257.8319043754568,"y":240.07452484246664},"velocity":{"x":-0.521388196786894,"y":-0.9921590273128251},"lean":0.21709812098655568}],"food":{"morsels":[{"dish":"plankton","position":{"x":334.513167165239,"y":94.00115374493562},"age":284},{"dish":"plankton","position":{"x":814.8822810427476,"y":152.02553093030795},"age":279},{"dish":"plankton","position":{"x":812.4263442352914,"y":151.70504096193486},"age":272},{"dish":"plankton","position":{"x":354.4161176427165,"y":173.50354136657052},"age":221},{"dish":"plankton","position":{"x":409.2469595842761,"y":85.73881570635412},"age":196},{"dish":"plankton","position":{"x":271.4226203097869,"y":77.8110293375134},"age":177},{"dish":"plankton","position":{"x":441.90625546628223,"y":88.36337283009286},"age":165},{"dish":"plankton","position":{"x":541.4528230856478,"y":200.48953210570528},"age":163},{"dish":"plankton","position":{"x":446.7251577005213,"y":143.49064442561038},"age":154},{"dish":"plankton","position":{"x":510.97580119988584,"y":211.14295656946365},"age":148},{"dish":"plankton","position":{"x":249.50562925595568,"y":79.58652247863368},"age":139},{"dish":"plankton","position":{"x":498.78259816256684,"y":80.99460869747843},"age":133},{"dish":"plankton","position":{"x":838.1663626979365,"y":142.0016901905687},"age":113},{"dish":"plankton","position":{"x":666.3443797977416,"y":190.0482886036225},"age":109},{"dish":"plankton","position":{"x":661.0824416104775,"y":92.76075159770846},"age":94},{"dish":"plankton","position":{"x":577.2685436501604,"y":350.04387330774944},"age":54},{"dish":"plankton","position":{"x":739.7887568561654,"y":113.26729964365},"age":45},{"dish":"plankton","position":{"x":13.398876235186279,"y":232.92837634278735},"age":42},{"dish":"shrimp","position":{"x":213.85275161186206,"y":237.98075920358835},"age":10},{"dish":"shrimp","position":{"x":221.50553249718143,"y":211.86576892422786},"age":10},{"dish":"shrimp","position":{"x":196.71571895272257,"y":246.68875060940832},"age":10},{"dish":"shrimp","position":{"x":191.17546563846494,"y":201.10096959899164},"age":10}]},"water":{"gusts":[]},"meals":0}
