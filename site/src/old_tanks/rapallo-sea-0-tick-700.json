{"seed":0,"colony":{"animals":[{"genes":{"hue":188,"tentacles":18,"speed":2,"thrift":3,"calm":2},"born":0,"stage":"medusa","age":700,"stage_age":279,"reserves":9854,"stress":0,"worry":"stirring","ripeness":0,"buds":0,"chapters":[{"stage":"larva","age":0,"reserves":4000,"stress":0,"worry":"stirring"},{"stage":"polyp","age":90,"reserves":3820,"stress":0,"worry":"stirring"},{"stage":"ephyra","age":301,"reserves":4682,"stress":0,"worry":"stirring"},{"stage":"medusa","age":421,"reserves":4882,"stress":0,"worry":"stirring"}]},{"genes":{"hue":188,"tentacles":18,"speed":2,"thrift":3,"calm":2},"parent":0,"born":180,"stage":"medusa","age":520,"stage_age":400,"reserves":9860,"stress":0,"worry":"stirring","ripeness":0,"buds":0,"chapters":[{"stage":"ephyra","age":0,"reserves":2500,"stress":0,"worry":"stirring"},{"stage":"medusa","age":120,"reserves":4260,"stress":0,"worry":"stirring"}]},{"genes":{"hue":188,"tentacles":18,"speed":2,"thrift":3,"calm":2},"parent":0,"born":240,"stage":"medusa","age":460,"stage_age":340,"reserves":9540,"stress":0,"worry":"stirring","ripeness":0,"buds":0,"chapters":[{"stage":"ephyra","age":0,"reserves":2500,"stress":0,"worry":"stirring"},{"stage":"medusa","age":120,"reserves":3740,"stress":0,"worry":"stirring"}]}],"age":700},"bodies":[{"position":{"x":621.1525872407691,"y":316.6689402872288},"velocity":{"x":-2.4731215230835444,"y":0.28622906705643913},"lean":-0.5971571735711052},{"position":{"x":475.51254499406923,"y":187.53367858983222},"velocity":{"x":1.9477366337591024,"y":1.2965607334533948},"lean":0.48444463192416565},{"position":{"x":679.3724282869106,"y":122.84390942347343},"velocity":{"x":-1.1950673649506005,"y":-0.4319347460804564},"lean":-0.41722684333791044}],"food":{"morsels":[{"dish":"plankton","position":{"x":381.0990531195825,"y":314.08310954488445},"age":312},{"dish":"plankton","position":{"x":722.7830552927661,"y":191.444612220614},"age":308},{"dish":"plankton","position":{"x":832.5824651277935,"y":252.03601306548563},"age":307},{"dish":"plankton","position":{"x":882.3009762437048,"y":85.67623727826584},"age":303},{"dish":"plankton","position":{"x":729.8656187212359,"y":158.0230861725937},"age":293},{"dish":"plankton","position":{"x":486.86619934784005,"y":362.7588600353042},"age":275},{"dish":"plankton","position":{"x":333.8672884867885,"y":165.95834658177984},"age":273},{"dish":"plankton","position":{"x":409.0713137962626,"y":326.731116288298},"age":269},{"dish":"plankton","position":{"x":476.3317021004471,"y":221.3285829796983},"age":267},{"dish":"plankton","position":{"x":872.4831670527202,"y":288.23448901934097},"age":266},{"dish":"plankton","position":{"x":208.8916383520591,"y":82.13474695059304},"age":264},{"dish":"plankton","position":{"x":310.5159841923162,"y":222.54620415718324},"age":257},{"dish":"plankton","position":{"x":499.68389873297934,"y":345.02208942057666},"age":252},{"dish":"plankton","position":{"x":535.9766011477694,"y":331.7242307107672},"age":231},{"dish":"plankton","position":{"x":272.72768506371165,"y":342.0235022832531},"age":222},{"dish":"plankton","position":{"x":311.07722764608275,"y":224.68844581961758},"age":213},{"dish":"plankton","position":{"x":741.1706449744285,"y":100.43675712433935},"age":212},{"dish":"plankton","position":{"x":357.50783302280576,"y":309.05928093100704},"age":208},{"dish":"plankton","position":{"x":342.037201152977,"y":226.4525559592475},"age":203},{"dish":"plankton","position":{"x":77.59370631742527,"y":165.594610310134},"age":201},{"dish":"plankton","position":{"x":245.19332956409045,"y":265.35727429046153},"age":191},{"dish":"plankton","position":{"x":471.4713799090828,"y":259.4658945054563},"age":185},{"dish":"plankton","position":{"x":343.1866436190983,"y":125.182537177313},"age":183},{"dish":"plankton","position":{"x":402.9585218721799,"y":79.95534952195904},"age":180},{"dish":"plankton","position":{"x":371.4349408144004,"y":326.2336630640883},"age":179},{"dish":"plankton","position":{"x":323.5739982095283,"y":132.12966676173647},"age":177},{"dish":"plankton","position":{"x":753.9524813393485,"y":174.97540769369863},"age":173},{"dish":"plankton","position":{"x":446.4045649204125,"y":256.3435012109467},"age":172},{"dish":"plankton","position":{"x":811.6950938230874,"y":150.58754903290694},"age":171},{"dish":"plankton","position":{"x":278.7154495288329,"y":372.1578670555996},"age":170},{"dish":"plankton","position":{"x":245.47316566339896,"y":72.6392980595649},"age":169},{"dish":"plankton","position":{"x":342.17151231212085,"y":228.35929236739204},"age":167},{"dish":"plankton","position":{"x":689.4145730558892,"y":338.2830394554111},"age":166},{"dish":"plankton","position":{"x":145.97628196459618,"y":102.5308787555706},"age":164},{"dish":"plankton","position":{"x":294.6686448460326,"y":278.0392162369479},"age":161},{"dish":"plankton","position":{"x":915.8260113178324,"y":206.31997836303438},"age":160},{"dish":"plankton","position":{"x":782.836485534374,"y":252.1111629899744},"age":158},{"dish":"plankton","position":{"x":873.4159524377174,"y":355.0900600622232},"age":156},{"dish":"plankton","position":{"x":74.94110594697787,"y":231.59234031366225},"age":153},{"dish":"plankton","position":{"x":494.4279339172501,"y":216.6541487313507},"age":149},{"dish":"plankton","position":{"x":907.7699442557187,"y":240.47830297233233},"age":147},{"dish":"plankton","position":{"x":751.2437200261074,"y":119.02795336202257},"age":146},{"dish":"plankton","position":{"x":732.9082827173722,"y":236.92544568827094},"age":145},{"dish":"plankton","position":{"x":233.32214741725588,"y":113.91938557656437},"age":144},{"dish":"plankton","position":{"x":726.3155725157209,"y":260.3559309872726},"age":142},{"dish":"plankton","position":{"x":638.6450797170353,"y":176.60877247757983},"age":141},{"dish":"plankton","position":{"x":307.98628377412547,"y":280.7802917066749},"age":136},{"dish":"plankton","position":{"x":270.7836446672342,"y":132.35342255527223},"age":132},{"dish":"plankton","position":{"x":257.8795038781947,"y":197.47688395605272},"age":129},{"dish":"plankton","position":{"x":241.7493861380363,"y":346.8500243975014},"age":118},{"dish":"plankton","position":{"x":700.3581929006868,"y":246.39155361632191},"age":117},{"dish":"plankton","position":{"x":139.93585443133892,"y":361.2688409680737},"age":115},{"dish":"plankton","position":{"x":560.93152575068,"y":150.1950649500621},"age":113},{"dish":"plankton","position":{"x":42.850000000000094,"y":74.47070048614358},"age":112},{"dish":"plankton","position":{"x":511.4261229482355,"y":347.07867339799094},"age":108},{"dish":"plankton","position":{"x":605.1192712257501,"y":364.01943992268565},"age":102},{"dish":"plankton","position":{"x":99.49150175055286,"y":347.9968325543836},"age":100},{"dish":"plankton","position":{"x":511.5386456374602,"y":192.40635453981469},"age":95},{"dish":"plankton","position":{"x":188.9113088839749,"y":139.94150516831704},"age":94},{"dish":"plankton","position":{"x":393.9506745800777,"y":382.84827410982587},"age":92},{"dish":"plankton","position":{"x":822.1979880801417,"y":153.52308528430655},"age":91},{"dish":"plankton","position":{"x":297.80510708836346,"y":100.8701831189668},"age":85},{"dish":"plankton","position":{"x":516.9845850995378,"y":193.69307505479202},"age":84},{"dish":"plankton","position":{"x":370.4419325529049,"y":69.32108902608641},"age":82},{"dish":"plankton","position":{"x":692.0160076660941,"y":262.6417102607688},"age":79},{"dish":"plankton","position":{"x":136.77736783990412,"y":343.2582337955598},"age":78},{"dish":"plankton","position":{"x":848.6559909574326,"y":145.05223569904302},"age":58},{"dish":"plankton","position":{"x":657.557488743235,"y":180.89573118899241},"age":56},{"dish":"plankton","position":{"x":342.8350105988265,"y":102.80405754212202},"age":54},{"dish":"plankton","position":{"x":381.0805181736202,"y":338.1480602501643},"age":53},{"dish":"plankton","position":{"x":615.2853364979846,"y":92.9653685486531},"age":52},{"dish":"plankton","position":{"x":205.97845263756727,"y":272.0535772506782},"age":51},{"dish":"plankton","position":{"x":570.4492685350755,"y":63.88359704568866},"age":49},{"dish":"plankton","position":{"x":438.78585877738664,"y":117.5241645272697},"age":47},{"dish":"plankton","position":{"x":410.33642853445707,"y":313.2874601455595},"age":46},{"dish":"plankton","position":{"x":758.1340725530763,"y":187.7383427418893},"age":44},{"dish":"plankton","position":{"x":509.6538338793292,"y":163.25010436120252},"age":43},{"dish":"plankton","position":{"x":720.5282080418784,"y":375.5018333536199},"age":40},{"dish":"plankton","position":{"x":18.20987944771036,"y":371.40796466821536},"age":39},{"dish":"plankton","position":{"x":387.89622656203113,"y":333.69033809096334},"age":37},{"dish":"plankton","position":{"x":38.2721069689723,"y":123.53358591425622},"age":35},{"dish":"plankton","position":{"x":195.43957492921268,"y":375.90757279163813},"age":34},{"dish":"plankton","position":{"x":670.3835506252581,"y":365.83707899493646},"age":29},{"dish":"plankton","position":{"x":721.798803974335,"y":266.15136398153},"age":27},{"dish":"plankton","position":{"x":39.96530784569363,"y":230.56903588995215},"age":25},{"dish":"plankton","position":{"x":289.9395840390845,"y":88.06622520569198},"age":24},{"dish":"plankton","position":{"x":398.7331193190487,"y":157.0808132072766},"age":23},{"dish":"plankton","position":{"x":170.81256745509094,"y":343.66688711908876},"age":20},{"dish":"plankton","position":{"x":352.20574206505927,"y":240.03786869504862},"age":19},{"dish":"plankton","position":{"x":504.9882935336354,"y":365.29625160526535},"age":17},{"dish":"plankton","position":{"x":665.3771151636654,"y":257.477926351775},"age":13},{"dish":"plankton","position":{"x":786.1590216775929,"y":198.1805849491949},"age":12},{"dish":"plankton","position":{"x":303.82755968429217,"y":97.70552670115423},"age":11},{"dish":"plankton","position":{"x":176.79624406118216,"y":275.75994617816724},"age":9},{"dish":"plankton","position":{"x":613.6095962876436,"y":235.34220777145657},"age":8},{"dish":"plankton","position":{"x":390.7228007179123,"y":74.57112414662514},"age":4},{"dish":"plankton","position":{"x":475.8290854844098,"y":278.734055721304},"age":2},{"dish":"plankton","position":{"x":858.7451028675223,"y":124.01359497894522},"age":1}]},"water":{"gusts":[]},"meals":5}
