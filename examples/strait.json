{
  "cell_m": 2000,
  "step_s": 1200,
  "turbulence": 70,
  "last_seen": { "east_m": 16000, "north_m": 26000, "radius_m": 5000 },
  "winds": [
    { "from_hour": 0, "toward": [300, -200] },
    { "from_hour": 18, "toward": [-100, 300] },
    { "from_hour": 36, "toward": [200, 400] }
  ],
  "currents": [
    [null,null,null,null,null,null,null,null,null,null,null,null,null,null,null,null,null,null,null,null,null,null,null,null,null,null,null,null,null,null,null,null,null,null,null,null,null,null,null,null,null,null,null,null,null,null,null,null,null,null,null,null,[7,1],[7,0],[7,0],[7,-1],[6,-1],[6,-1],[5,-1],[5,-1]],
    [null,null,[2,1],null,null,null,null,null,null,null,null,[6,2],null,null,null,null,null,null,null,null,null,null,null,null,null,null,null,null,null,null,null,null,null,null,[12,4],[14,3],null,null,null,null,null,null,null,null,null,null,null,null,null,null,null,null,[10,1],[10,0],[10,-1],[10,-1],[9,-2],[8,-2],[7,-2],[7,-2]],
    [[3,0],[3,1],[3,1],[4,1],[4,1],[5,2],[5,2],[6,2],[6,2],[7,2],[8,2],[9,2],[9,2],[10,2],[10,1],null,null,null,null,null,null,null,null,null,null,null,null,null,null,null,null,null,[11,6],[14,7],[18,7],[21,5],[23,2],null,null,null,null,null,null,null,null,null,null,null,null,null,null,null,[15,1],[15,0],[15,-1],[14,-2],[13,-2],[11,-3],[10,-3],[9,-3]],
    [[4,1],[4,1],[5,1],[5,2],[6,2],[6,2],[7,3],[8,3],[9,3],[10,3],[11,3],[12,3],[12,3],[13,2],[14,2],[14,1],null,null,null,null,null,null,null,[10,-3],[9,-3],[8,-3],[7,-2],[7,-2],[7,0],[7,1],[8,4],[11,7],[14,9],[19,11],[24,11],[29,8],[31,3],[31,-3],null,null,null,null,null,null,null,null,null,null,[16,6],[18,5],null,null,[22,1],[22,-1],[21,-2],[19,-3],[17,-4],[16,-4],[14,-4],[12,-4]],
    [[6,1],[6,1],[6,2],[7,2],[8,3],[8,3],[9,3],[11,4],[12,4],[13,4],[14,4],[15,4],[16,4],[17,3],[18,2],[19,1],[19,0],[19,-1],[18,-2],null,[17,-4],[16,-4],[14,-4],[13,-4],[12,-4],[11,-4],[10,-3],[9,-2],[9,0],[9,2],[10,6],[13,10],[17,14],[23,17],[29,16],[34,12],[37,5],[37,-4],[34,-11],null,null,null,null,null,null,null,[16,6],[19,8],[22,8],[25,8],[28,6],[30,4],[31,1],[30,-2],[29,-4],[26,-5],[24,-6],[21,-6],[19,-6],[17,-6]],
    [[8,1],[8,2],[9,2],[9,3],[10,3],[11,4],[13,5],[14,5],[16,6],[17,6],[19,6],[20,6],[21,5],[23,4],[23,3],[24,2],[24,0],[24,-1],[24,-3],[23,-4],[22,-5],[20,-5],[19,-6],[17,-6],[16,-6],[14,-5],[13,-4],[12,-3],[11,-1],[11,3],[13,8],[15,13],[19,19],[24,23],[30,22],[34,16],[37,6],[37,-5],[35,-15],[31,-20],null,null,null,null,[17,1],[18,6],[21,9],[25,11],[30,12],[34,11],[37,9],[40,5],[40,1],[40,-3],[37,-6],[34,-8],[31,-9],[28,-9],[24,-9],[22,-8]],
    [[10,2],[11,2],[12,3],[13,4],[14,5],[15,5],[17,6],[18,7],[20,7],[22,7],[24,7],[26,7],[27,6],[28,5],[29,4],[30,2],[30,0],[30,-2],[29,-3],[29,-5],[27,-6],[26,-7],[24,-7],[22,-7],[21,-7],[19,-7],[17,-6],[16,-4],[15,-1],[14,3],[15,9],[16,16],[19,23],[22,27],[26,27],[29,20],[32,8],[32,-6],[30,-18],[27,-25],[24,-25],[21,-20],[20,-13],[19,-4],[21,3],[23,9],[27,13],[32,16],[37,17],[42,16],[46,12],[49,7],[50,1],[49,-5],[46,-9],[43,-12],[38,-13],[34,-13],[31,-12],[28,-11]],
    [[14,2],[14,3],[15,4],[17,5],[18,6],[20,7],[22,8],[24,9],[26,9],[28,9],[30,9],[32,9],[33,8],[34,6],[35,4],[36,2],[36,0],[36,-2],[36,-4],[35,-6],[34,-7],[32,-8],[30,-9],[28,-9],[26,-9],[24,-9],[22,-7],[20,-5],[19,-2],[18,3],[17,9],[17,17],[17,25],[18,30],[19,29],[20,22],[21,9],[21,-6],[21,-20],[20,-27],[20,-27],[20,-21],[21,-13],[22,-3],[25,5],[29,12],[33,18],[38,21],[44,22],[49,21],[54,16],[57,9],[58,1],[56,-7],[53,-13],[50,-16],[45,-17],[41,-17],[37,-15],[34,-14]],
    [[18,3],[19,4],[20,5],[22,6],[23,8],[25,9],[27,10],[30,11],[32,11],[34,12],[36,11],[38,10],[39,9],[40,7],[41,5],[42,3],[42,0],[42,-2],[41,-5],[41,-7],[39,-9],[38,-10],[36,-11],[34,-11],[32,-11],[31,-11],[31,-9],[33,-6],[35,-3],[33,0],[26,6],[19,15],[15,24],[13,29],[11,29],[9,22],[8,9],[9,-6],[10,-19],[12,-26],[15,-25],[19,-19],[22,-10],[26,0],[29,9],[34,17],[38,23],[43,27],[49,28],[54,26],[58,20],[60,11],[61,1],[60,-9],[57,-16],[54,-20],[50,-21],[46,-21],[43,-19],[40,-17]],
    [[23,4],[24,5],[26,7],[27,8],[29,10],[31,11],[33,12],[36,13],[38,14],[40,14],[42,13],[43,12],[44,10],[45,8],[46,6],[46,3],[46,0],[46,-2],[46,-5],[45,-8],[44,-10],[43,-12],[42,-13],[40,-13],[40,-13],[46,-8],[61,0],[75,2],[79,-3],[70,-10],[50,-8],[29,4],[16,18],[10,25],[5,26],[1,20],[-1,8],[-1,-5],[1,-16],[6,-21],[12,-21],[18,-15],[24,-6],[29,4],[34,13],[38,21],[42,28],[46,32],[51,33],[54,30],[57,23],[59,12],[60,0],[59,-11],[57,-19],[55,-24],[52,-25],[49,-24],[47,-22],[44,-20]],
    [[29,5],[30,6],[32,8],[33,10],[35,12],[37,13],[39,14],[41,15],[43,15],[45,15],[46,14],[47,13],[47,11],[48,9],[48,6],[48,3],[48,0],[48,-3],[48,-5],[48,-8],[47,-10],[47,-13],[46,-14],[46,-13],[54,-4],[68,10],[77,15],[76,6],[73,-8],[68,-24],[56,-31],[36,-17],[20,7],[11,19],[4,20],[-2,15],[-6,7],[-6,-3],[-3,-11],[4,-15],[11,-13],[19,-8],[27,1],[33,9],[38,18],[41,25],[45,31],[47,35],[49,36],[51,32],[52,24],[53,13],[53,0],[53,-12],[52,-20],[51,-25],[50,-27],[49,-26],[48,-24],[47,-21]],
    [[35,6],[36,8],[38,10],[39,12],[41,14],[43,15],[44,16],[46,17],[47,17],[48,16],[48,15],[48,13],[48,11],[48,9],[48,6],[48,3],[48,0],[48,-3],[48,-5],[48,-8],[48,-11],[48,-13],[48,-14],[48,-9],[47,3],[42,11],[32,8],[25,1],[25,-8],[30,-24],[34,-39],[30,-31],[23,-4],[15,11],[7,13],[0,10],[-4,4],[-5,-2],[-2,-6],[5,-7],[13,-5],[22,1],[29,8],[36,15],[40,22],[43,28],[45,33],[45,36],[45,36],[44,33],[43,24],[43,13],[43,0],[43,-12],[44,-20],[45,-25],[46,-27],[46,-26],[47,-24],[48,-22]],
    [[41,7],[42,9],[43,11],[44,13],[46,15],[47,16],[47,17],[48,18],[48,17],[48,16],[48,15],[47,13],[46,11],[46,8],[45,6],[45,3],[45,0],[45,-2],[45,-5],[46,-8],[46,-10],[46,-13],[42,-18],[30,-17],[17,-6],[8,1],null,null,null,null,[15,-34],[23,-30],[27,-7],[22,3],[14,5],[7,4],[1,1],[-1,-1],[1,-2],[7,0],[15,4],[23,9],[31,15],[37,20],[41,25],[43,29],[43,33],[41,35],[39,35],[36,31],[33,23],[31,12],[31,0],[32,-11],[34,-19],[36,-23],[39,-25],[41,-24],[44,-22],[46,-21]],
    [[45,7],[46,10],[47,12],[47,14],[48,16],[48,17],[48,18],[48,17],[47,17],[46,16],[45,14],[44,12],[42,10],[41,8],[40,5],[40,3],[40,0],[40,-2],[40,-5],[41,-7],[42,-10],[41,-16],[30,-31],[14,-32],[4,-14],null,null,null,null,[5,-11],[15,-23],[29,-20],[34,-8],[28,-4],[21,-3],[13,-3],[7,-3],[4,-2],[4,1],[8,6],[15,12],[23,17],[30,22],[36,25],[39,27],[40,30],[39,31],[36,32],[32,31],[27,27],[24,20],[21,11],[20,0],[21,-9],[24,-16],[28,-20],[32,-21],[35,-21],[39,-20],[41,-19]],
    [[48,8],[48,10],[48,13],[48,14],[48,16],[47,17],[46,17],[45,16],[43,16],[42,14],[40,12],[38,11],[37,9],[36,6],[35,4],[34,2],[34,0],[34,-2],[34,-4],[35,-6],[36,-9],[35,-22],[28,-45],[19,-43],null,null,null,null,[13,3],[23,-2],[34,-10],[40,-12],[39,-11],[33,-10],[26,-10],[18,-10],[11,-9],[7,-4],[5,2],[8,11],[13,19],[20,25],[27,28],[33,29],[36,29],[36,29],[34,29],[30,28],[26,26],[20,23],[16,17],[13,9],[12,1],[14,-7],[17,-13],[20,-16],[25,-17],[29,-17],[33,-16],[36,-16]],
    [[48,8],[48,10],[47,12],[46,14],[45,15],[44,15],[42,15],[40,15],[38,14],[36,12],[34,11],[32,9],[31,7],[29,5],[28,4],[28,2],[28,0],[28,-1],[28,-3],[29,-5],[30,-8],[33,-22],[38,-47],[43,-48],[39,-28],[34,-9],[34,2],[41,10],[50,13],[51,5],[47,-8],[44,-14],[40,-15],[36,-16],[29,-18],[22,-18],[14,-15],[8,-8],[6,2],[6,14],[11,25],[17,32],[23,34],[28,34],[31,31],[31,28],[29,26],[25,23],[20,21],[15,18],[11,13],[9,7],[8,1],[9,-5],[12,-9],[15,-12],[19,-13],[23,-13],[27,-13],[30,-13]],
    [[45,7],[45,9],[44,11],[42,13],[41,13],[39,14],[37,13],[34,13],[32,11],[30,10],[28,9],[26,7],[25,6],[24,4],[23,3],[22,2],[22,0],[22,-1],[22,-3],[23,-4],[25,-6],[29,-15],[44,-32],[64,-39],[76,-28],[81,-9],[83,6],[79,13],[65,7],[50,-6],[43,-14],[41,-16],[39,-18],[36,-22],[30,-25],[24,-25],[17,-22],[11,-13],[8,1],[8,16],[10,29],[15,38],[20,40],[24,37],[26,32],[26,27],[24,23],[21,19],[17,16],[12,13],[9,10],[6,5],[6,1],[6,-3],[9,-6],[12,-8],[15,-9],[18,-9],[22,-10],[24,-10]],
    [[41,7],[40,8],[38,10],[37,11],[35,11],[33,11],[30,11],[28,10],[26,9],[24,8],[22,7],[21,6],[19,4],[18,3],[18,2],[17,1],[17,0],[17,-1],[17,-2],[18,-3],[19,-4],[22,-7],[31,-13],[49,-18],[65,-15],[71,-7],[66,-2],[52,-4],[41,-9],[37,-12],[37,-14],[37,-17],[37,-20],[35,-25],[31,-30],[27,-32],[21,-28],[17,-17],[14,-1],[13,17],[14,32],[17,42],[20,44],[22,40],[23,33],[22,26],[20,20],[17,16],[14,13],[10,10],[8,7],[6,4],[5,1],[6,-2],[7,-4],[9,-5],[12,-6],[15,-7],[17,-7],[19,-7]],
    [[35,6],[34,7],[32,8],[31,9],[29,9],[27,9],[24,9],[22,8],[20,7],[19,6],[17,5],[16,4],[15,3],[14,3],[13,2],[13,1],[13,0],[13,-1],[13,-1],[14,-2],[15,-3],[16,-4],[18,-6],[23,-7],[27,-7],[29,-7],[28,-8],[27,-9],[28,-10],[30,-11],[31,-13],[33,-16],[33,-21],[33,-27],[32,-33],[31,-35],[29,-31],[26,-20],[25,-3],[24,17],[23,33],[23,43],[23,45],[22,40],[21,32],[19,24],[17,18],[14,13],[12,9],[9,7],[7,5],[6,3],[5,1],[5,-1],[6,-2],[8,-3],[10,-4],[12,-4],[13,-5],[15,-5]],
    [[29,5],[28,6],[26,7],[25,7],[23,7],[21,7],[19,7],[17,6],[16,6],[14,5],[13,4],[12,3],[11,3],[10,2],[10,1],[10,1],[10,0],[10,-1],[10,-1],[10,-2],[11,-2],[12,-3],[13,-4],[14,-5],[16,-5],[17,-6],[19,-7],[20,-8],[22,-8],[24,-9],[26,-11],[28,-15],[29,-20],[31,-26],[33,-32],[35,-35],[36,-32],[37,-21],[37,-4],[36,15],[34,32],[31,41],[27,43],null,null,[17,22],[14,15],[12,10],[10,7],[8,5],[6,3],[5,2],[5,1],[5,0],[6,-1],[7,-2],[8,-2],[9,-3],[10,-3],[11,-4]],
    [[23,4],[22,5],[21,5],[19,6],[18,6],[16,6],[15,5],[13,5],[12,4],[11,4],[10,3],[9,2],[8,2],[8,1],[7,1],[7,0],[7,0],[7,0],[7,-1],[8,-1],[8,-2],[9,-2],[10,-3],[10,-3],[12,-4],[13,-5],[14,-5],[16,-6],[17,-7],[19,-8],[21,-10],[23,-13],[26,-18],[29,-23],[33,-29],[38,-32],[42,-29],[46,-19],[47,-4],[46,13],[42,28],[37,36],[31,38],null,null,[15,19],[12,12],[10,8],[8,5],[7,4],[6,2],[5,1],[5,1],[5,0],[5,-1],[6,-1],[6,-2],[7,-2],[8,-2],[9,-3]],
    [[18,3],[17,4],null,[15,4],[13,4],[12,4],[11,4],[10,4],[9,3],[8,3],[7,2],[7,2],[6,1],[6,1],[5,1],[5,0],[5,0],[5,0],[5,-1],[6,-1],[6,-1],[6,-2],[7,-2],[8,-3],[9,-3],[10,-4],[11,-4],[12,-4],[13,-5],[15,-6],[17,-8],[19,-10],[22,-14],[26,-19],[31,-24],[37,-26],[44,-24],[49,-16],[51,-4],[50,10],[46,22],[39,29],[32,31],[24,27],[18,21],[14,15],[10,10],[8,6],[7,4],[5,3],[5,2],[4,1],[4,1],[4,0],[4,0],[4,-1],[5,-1],[5,-1],[6,-2],[6,-2]],
    [null,null,null,null,null,null,[8,3],[7,3],[7,2],[6,2],[5,2],[5,1],[4,1],[4,1],[4,0],[4,0],[4,0],[4,0],[4,0],[4,-1],[4,-1],[5,-1],[5,-2],[6,-2],[6,-2],[7,-3],[8,-3],[9,-3],[10,-4],[11,-4],[13,-6],[15,-8],[18,-11],[22,-14],[27,-18],[34,-19],[40,-18],[46,-12],[48,-3],[48,8],[44,17],[37,22],[29,23],[22,20],[16,16],[11,11],[8,7],[6,4],[5,3],[4,2],[4,1],[3,1],[3,0],[3,0],[3,0],[3,0],[4,-1],[4,-1],[4,-1],[5,-1]],
    [null,null,null,null,null,null,null,[5,2],[5,2],[4,1],[4,1],[3,1],[3,1],[3,1],[3,0],[3,0],[3,0],[3,0],[3,0],[3,0],[3,-1],[3,-1],[4,-1],[4,-1],[5,-2],[5,-2],[6,-2],[7,-2],[7,-3],[8,-3],[10,-4],[11,-5],[14,-7],[17,-10],[22,-12],[28,-13],[33,-12],[38,-8],[41,-2],[40,5],[36,12],[31,15],[24,16],[18,14],[13,11],[9,7],[6,5],[5,3],[4,2],[3,1],[3,1],[3,1],[3,0],[3,0],[3,0],[3,0],[3,0],[3,-1],[3,-1],[3,-1]],
    [null,null,null,null,null,null,null,null,null,[3,1],[3,1],[3,1],[2,1],[2,0],null,null,null,null,[2,0],[2,0],[2,-1],[2,-1],[3,-1],[3,-1],[3,-1],[4,-1],[4,-2],[5,-2],[5,-2],[6,-2],[7,-3],[8,-4],[10,-5],[13,-6],[16,-7],[21,-8],[25,-7],[28,-5],[30,-1],[30,4],[27,7],[23,9],[18,10],[13,9],[9,7],[7,5],[5,3],[4,2],[3,1],[2,1],[2,1],[2,0],[2,0],[2,0],[2,0],[2,0],[2,0],[2,0],[2,-1],[3,-1]],
    [null,null,null,null,null,null,null,null,null,null,null,null,null,null,null,null,null,null,null,null,[2,0],[2,0],[2,-1],[2,-1],[2,-1],[3,-1],[3,-1],[3,-1],[4,-1],[4,-2],[5,-2],[6,-2],[7,-3],[9,-4],[11,-4],[14,-4],[17,-4],[19,-2],[20,0],[20,2],[18,4],[15,6],[12,6],[9,5],[6,4],[5,3],[3,2],[3,1],[2,1],[2,1],[2,0],[2,0],[1,0],[1,0],[1,0],[1,0],[1,0],[2,0],[2,0],[2,-1]]
  ]
}
