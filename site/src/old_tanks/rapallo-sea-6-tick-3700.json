{"seed":6,"colony":{"animals":[{"genes":{"hue":188,"tentacles":18,"speed":2,"thrift":3,"calm":2},"born":0,"stage":"medusa","age":3700,"stage_age":459,"reserves":4294,"stress":3600,"worry":"storm","ripeness":0,"buds":0,"chapters":[{"stage":"larva","age":0,"reserves":4000,"stress":0,"worry":"stirring"},{"stage":"polyp","age":90,"reserves":3820,"stress":0,"worry":"stirring"},{"stage":"ephyra","age":301,"reserves":4682,"stress":0,"worry":"stirring"},{"stage":"medusa","age":421,"reserves":4362,"stress":0,"worry":"stirring"},{"stage":"shrinking","age":866,"reserves":7734,"stress":7008,"worry":"heat"},{"stage":"blob","age":956,"reserves":5934,"stress":7008,"worry":"heat"},{"stage":"polyp","age":1016,"reserves":4734,"stress":0,"worry":"heat"},{"stage":"ephyra","age":1621,"reserves":4682,"stress":0,"worry":"heat"},{"stage":"medusa","age":1741,"reserves":4362,"stress":0,"worry":"heat"},{"stage":"shrinking","age":2129,"reserves":6466,"stress":7185,"worry":"stirring"},{"stage":"blob","age":2219,"reserves":4666,"stress":7185,"worry":"stirring"},{"stage":"polyp","age":2279,"reserves":3466,"stress":0,"worry":"stirring"},{"stage":"ephyra","age":3121,"reserves":4782,"stress":0,"worry":"stirring"},{"stage":"medusa","age":3241,"reserves":3942,"stress":0,"worry":"stirring"}]},{"genes":{"hue":188,"tentacles":18,"speed":2,"thrift":3,"calm":2},"parent":0,"born":180,"stage":"medusa","age":3520,"stage_age":334,"reserves":8770,"stress":3600,"worry":"storm","ripeness":0,"buds":0,"chapters":[{"stage":"ephyra","age":0,"reserves":2500,"stress":0,"worry":"stirring"},{"stage":"medusa","age":120,"reserves":3220,"stress":0,"worry":"stirring"},{"stage":"shrinking","age":686,"reserves":7740,"stress":7008,"worry":"heat"},{"stage":"blob","age":776,"reserves":5940,"stress":7008,"worry":"heat"},{"stage":"polyp","age":836,"reserves":4740,"stress":0,"worry":"heat"},{"stage":"ephyra","age":1503,"reserves":4682,"stress":0,"worry":"heat"},{"stage":"medusa","age":1623,"reserves":4882,"stress":0,"worry":"heat"},{"stage":"shrinking","age":2008,"reserves":5814,"stress":7000,"worry":"stirring"},{"stage":"blob","age":2098,"reserves":4014,"stress":7000,"worry":"stirring"},{"stage":"polyp","age":2158,"reserves":2814,"stress":0,"worry":"stirring"},{"stage":"ephyra","age":3066,"reserves":8798,"stress":0,"worry":"stirring"},{"stage":"medusa","age":3186,"reserves":7958,"stress":0,"worry":"stirring"}]},{"genes":{"hue":188,"tentacles":18,"speed":2,"thrift":3,"calm":2},"parent":0,"born":240,"stage":"medusa","age":3460,"stage_age":275,"reserves":7818,"stress":3600,"worry":"storm","ripeness":0,"buds":0,"chapters":[{"stage":"ephyra","age":0,"reserves":2500,"stress":0,"worry":"stirring"},{"stage":"medusa","age":120,"reserves":3740,"stress":0,"worry":"stirring"},{"stage":"shrinking","age":626,"reserves":7940,"stress":7008,"worry":"heat"},{"stage":"blob","age":716,"reserves":6140,"stress":7008,"worry":"heat"},{"stage":"polyp","age":776,"reserves":4940,"stress":0,"worry":"heat"},{"stage":"ephyra","age":1502,"reserves":9688,"stress":0,"worry":"heat"},{"stage":"medusa","age":1622,"reserves":8848,"stress":0,"worry":"heat"},{"stage":"shrinking","age":2009,"reserves":7830,"stress":7205,"worry":"stirring"},{"stage":"blob","age":2099,"reserves":6030,"stress":7205,"worry":"stirring"},{"stage":"polyp","age":2159,"reserves":4830,"stress":0,"worry":"stirring"},{"stage":"ephyra","age":3065,"reserves":9218,"stress":0,"worry":"stirring"},{"stage":"medusa","age":3185,"reserves":8378,"stress":0,"worry":"stirring"}]},{"genes":{"hue":188,"tentacles":18,"speed":2,"thrift":3,"calm":2},"parent":0,"born":1500,"stage":"medusa","age":2200,"stage_age":339,"reserves":7310,"stress":3600,"worry":"storm","ripeness":0,"buds":0,"chapters":[{"stage":"ephyra","age":0,"reserves":2500,"stress":0,"worry":"stirring"},{"stage":"medusa","age":120,"reserves":2700,"stress":0,"worry":"stirring"},{"stage":"shrinking","age":810,"reserves":7560,"stress":7097,"worry":"stirring"},{"stage":"blob","age":900,"reserves":5760,"stress":7097,"worry":"stirring"},{"stage":"polyp","age":960,"reserves":4560,"stress":0,"worry":"stirring"},{"stage":"ephyra","age":1741,"reserves":4398,"stress":0,"worry":"stirring"},{"stage":"medusa","age":1861,"reserves":3558,"stress":0,"worry":"stirring"}]},{"genes":{"hue":188,"tentacles":18,"speed":2,"thrift":3,"calm":2},"parent":0,"born":1560,"stage":"medusa","age":690,"stage_age":570,"reserves":0,"stress":4707,"worry":"hunger","ripeness":0,"buds":0,"chapters":[{"stage":"ephyra","age":0,"reserves":2500,"stress":0,"worry":"stirring"},{"stage":"medusa","age":120,"reserves":2180,"stress":0,"worry":"stirring"}]},{"genes":{"hue":188,"tentacles":18,"speed":2,"thrift":3,"calm":2},"parent":1,"born":1562,"stage":"polyp","age":2138,"stage_age":1061,"reserves":6760,"stress":0,"worry":"storm","ripeness":47,"buds":0,"chapters":[{"stage":"ephyra","age":0,"reserves":2500,"stress":0,"worry":"stirring"},{"stage":"medusa","age":120,"reserves":3740,"stress":0,"worry":"stirring"},{"stage":"shrinking","age":927,"reserves":5482,"stress":7014,"worry":"stirring"},{"stage":"blob","age":1017,"reserves":3682,"stress":7014,"worry":"stirring"},{"stage":"polyp","age":1077,"reserves":2482,"stress":0,"worry":"stirring"}]},{"genes":{"hue":188,"tentacles":18,"speed":2,"thrift":3,"calm":2},"parent":2,"born":1575,"stage":"polyp","age":2125,"stage_age":1182,"reserves":892,"stress":0,"worry":"hunger","ripeness":0,"buds":2,"chapters":[{"stage":"ephyra","age":0,"reserves":2500,"stress":0,"worry":"stirring"},{"stage":"medusa","age":120,"reserves":4820,"stress":0,"worry":"stirring"},{"stage":"shrinking","age":793,"reserves":4856,"stress":7000,"worry":"stirring"},{"stage":"blob","age":883,"reserves":3056,"stress":7000,"worry":"stirring"},{"stage":"polyp","age":943,"reserves":1856,"stress":0,"worry":"stirring"}]},{"genes":{"hue":188,"tentacles":18,"speed":2,"thrift":3,"calm":2},"parent":1,"born":1622,"stage":"medusa","age":699,"stage_age":579,"reserves":0,"stress":4020,"worry":"hunger","ripeness":0,"buds":0,"chapters":[{"stage":"ephyra","age":0,"reserves":2500,"stress":0,"worry":"stirring"},{"stage":"medusa","age":120,"reserves":2180,"stress":0,"worry":"stirring"}]},{"genes":{"hue":188,"tentacles":18,"speed":2,"thrift":3,"calm":2},"parent":2,"born":1635,"stage":"medusa","age":694,"stage_age":574,"reserves":0,"stress":3960,"worry":"hunger","ripeness":0,"buds":0,"chapters":[{"stage":"ephyra","age":0,"reserves":2500,"stress":0,"worry":"stirring"},{"stage":"medusa","age":120,"reserves":1660,"stress":0,"worry":"stirring"}]},{"genes":{"hue":188,"tentacles":18,"speed":2,"thrift":3,"calm":2},"parent":2,"born":2941,"stage":"medusa","age":759,"stage_age":639,"reserves":6092,"stress":3600,"worry":"storm","ripeness":0,"buds":0,"chapters":[{"stage":"ephyra","age":0,"reserves":2500,"stress":0,"worry":"stirring"},{"stage":"medusa","age":120,"reserves":2700,"stress":0,"worry":"stirring"}]},{"genes":{"hue":188,"tentacles":18,"speed":2,"thrift":3,"calm":2},"parent":0,"born":2946,"stage":"medusa","age":754,"stage_age":634,"reserves":8232,"stress":3600,"worry":"storm","ripeness":0,"buds":0,"chapters":[{"stage":"ephyra","age":0,"reserves":2500,"stress":0,"worry":"stirring"},{"stage":"medusa","age":120,"reserves":2700,"stress":0,"worry":"stirring"}]},{"genes":{"hue":188,"tentacles":18,"speed":2,"thrift":3,"calm":2},"parent":1,"born":3011,"stage":"medusa","age":689,"stage_age":569,"reserves":9008,"stress":3600,"worry":"storm","ripeness":0,"buds":0,"chapters":[{"stage":"ephyra","age":0,"reserves":2500,"stress":0,"worry":"stirring"},{"stage":"medusa","age":120,"reserves":4780,"stress":0,"worry":"stirring"}]},{"genes":{"hue":188,"tentacles":18,"speed":2,"thrift":3,"calm":2},"parent":0,"born":3060,"stage":"medusa","age":578,"stage_age":458,"reserves":0,"stress":10000,"worry":"hunger","ripeness":0,"buds":0,"chapters":[{"stage":"ephyra","age":0,"reserves":2500,"stress":0,"worry":"stirring"},{"stage":"medusa","age":120,"reserves":1660,"stress":0,"worry":"stirring"}]},{"genes":{"hue":188,"tentacles":18,"speed":2,"thrift":3,"calm":2},"parent":2,"born":3061,"stage":"medusa","age":639,"stage_age":519,"reserves":4932,"stress":3600,"worry":"storm","ripeness":0,"buds":0,"chapters":[{"stage":"ephyra","age":0,"reserves":2500,"stress":0,"worry":"stirring"},{"stage":"medusa","age":120,"reserves":2180,"stress":0,"worry":"stirring"}]},{"genes":{"hue":188,"tentacles":18,"speed":2,"thrift":3,"calm":2},"parent":1,"born":3071,"stage":"medusa","age":629,"stage_age":509,"reserves":5572,"stress":3600,"worry":"storm","ripeness":0,"buds":0,"chapters":[{"stage":"ephyra","age":0,"reserves":2500,"stress":0,"worry":"stirring"},{"stage":"medusa","age":120,"reserves":2180,"stress":0,"worry":"stirring"}]},{"genes":{"hue":188,"tentacles":18,"speed":2,"thrift":3,"calm":2},"parent":3,"born":3120,"stage":"medusa","age":580,"stage_age":460,"reserves":6680,"stress":3600,"worry":"storm","ripeness":0,"buds":0,"chapters":[{"stage":"ephyra","age":0,"reserves":2500,"stress":0,"worry":"stirring"},{"stage":"medusa","age":120,"reserves":3220,"stress":0,"worry":"stirring"}]},{"genes":{"hue":188,"tentacles":18,"speed":2,"thrift":3,"calm":2},"parent":3,"born":3180,"stage":"medusa","age":520,"stage_age":400,"reserves":1440,"stress":3600,"worry":"storm","ripeness":0,"buds":0,"chapters":[{"stage":"ephyra","age":0,"reserves":2500,"stress":0,"worry":"stirring"},{"stage":"medusa","age":120,"reserves":2180,"stress":0,"worry":"stirring"}]},{"genes":{"hue":188,"tentacles":18,"speed":2,"thrift":3,"calm":2},"parent":6,"born":3192,"stage":"medusa","age":508,"stage_age":388,"reserves":5984,"stress":3600,"worry":"storm","ripeness":0,"buds":0,"chapters":[{"stage":"ephyra","age":0,"reserves":2500,"stress":0,"worry":"stirring"},{"stage":"medusa","age":120,"reserves":3740,"stress":0,"worry":"stirring"}]},{"genes":{"hue":188,"tentacles":18,"speed":2,"thrift":3,"calm":2},"parent":6,"born":3252,"stage":"medusa","age":396,"stage_age":276,"reserves":0,"stress":8238,"worry":"hunger","ripeness":0,"buds":0,"chapters":[{"stage":"ephyra","age":0,"reserves":2500,"stress":0,"worry":"stirring"},{"stage":"medusa","age":120,"reserves":1660,"stress":0,"worry":"stirring"}]}],"age":3700},"bodies":[{"position":{"x":70.3586794197808,"y":194.12973809343984},"velocity":{"x":-2.8741497275112375,"y":-1.9033209910412314},"lean":-0.6988865158738845},{"position":{"x":514.7241123757735,"y":222.88091176029457},"velocity":{"x":-2.203297639636302,"y":0.5902778667182377},"lean":-0.8315718476024331},{"position":{"x":152.55317083567368,"y":345.78356325656597},"velocity":{"x":-0.2330290222941499,"y":-0.6002902955633708},"lean":-0.18300966050333076},{"position":{"x":221.27817674524184,"y":379.9597801481857},"velocity":{"x":0.22647591822783153,"y":-0.9207296850452978},"lean":-0.09255410219403255},{"position":{"x":173.40458508920628,"y":263.055267196853},"velocity":{"x":-0.0026980012161608724,"y":2.679777285926759},"lean":-0.12708063082059792},{"position":{"x":714,"y":508},"velocity":{"x":0,"y":0},"lean":-3.63657368028249e-28,"perch":12},{"position":{"x":558,"y":508},"velocity":{"x":0,"y":0},"lean":1.683429917721247e-31,"perch":9},{"position":{"x":602.569475073969,"y":172.38107387893004},"velocity":{"x":-2.5961708370906615,"y":0.499873458919077},"lean":-0.7027928629957202},{"position":{"x":655.6732949611276,"y":344.9753704941921},"velocity":{"x":2.4348346606204294,"y":0.023937451483515608},"lean":0.7477474531662972},{"position":{"x":539.6769739745257,"y":298.9356956528279},"velocity":{"x":-2.220535645671611,"y":-0.23850137107478944},"lean":-0.7070181934721066},{"position":{"x":230.6747961747641,"y":249.0539870028916},"velocity":{"x":0.4763352128269142,"y":0.6141068478147323},"lean":-0.08862146767619469},{"position":{"x":537.7168536380537,"y":138.21324393844722},"velocity":{"x":-1.620842268327084,"y":-0.038655210649394645},"lean":-0.6279086075427368},{"position":{"x":248.99032745564728,"y":164.72976769977797},"velocity":{"x":1.1217082645868053,"y":1.7374519901836785},"lean":0.4495210506268611},{"position":{"x":442.74180851477206,"y":135.17523181012896},"velocity":{"x":-2.84482282835912,"y":-1.1351133157074158},"lean":-0.7764738955589535},{"position":{"x":747.6929810742595,"y":236.9382063095243},"velocity":{"x":-3.8042110716196085,"y":-0.16049634555501435},"lean":-0.8131812911123674},{"position":{"x":648.7115344187916,"y":230.50653647648988},"velocity":{"x":-2.962655991876982,"y":-0.33255910008745104},"lean":-0.841493334273333},{"position":{"x":263.2039626305633,"y":308.9927455371789},"velocity":{"x":1.3984062108965678,"y":-1.0276450116529188},"lean":0.023410308169978272},{"position":{"x":762.1578084804315,"y":332.6516803205984},"velocity":{"x":-3.706044059945695,"y":-0.37789362550362876},"lean":-0.8107204124905535},{"position":{"x":609.5310799773547,"y":298.89166691840546},"velocity":{"x":2.143942256304664,"y":-2.2568067661005284},"lean":0.8291072991661247}],"food":{"morsels":[{"dish":"plankton","position":{"x":388.8636780414561,"y":75.32509743777591},"age":220},{"dish":"plankton","position":{"x":18.527988386334993,"y":135.7953754794835},"age":132},{"dish":"plankton","position":{"x":318.88747004175974,"y":288.6037754048213},"age":124}]},"water":{"gusts":[]},"meals":0}
