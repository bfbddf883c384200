.zenith { stop-color: light-dark(#cfe4ee, #16232f) }
.horizon { stop-color: light-dark(#fbf3dc, #33404a) }
.far { fill: light-dark(#dbe4d9, #2a383d) }
.near { fill: light-dark(#c6d6c2, #223130) }
.ground { fill: light-dark(#a8bd82, #2e3f28); stroke: light-dark(#6f8f4e, #587646); stroke-width: 3 }

.needles { fill: light-dark(#3f7d52, #4b8c5e) }
.needles.dark { fill: light-dark(#275c3d, #33694a) }

.surveyor path { fill: none; stroke-linecap: round; stroke-linejoin: round }
.surveyor .legs { stroke: light-dark(#2c3a4a, #8fa3b8); stroke-width: 9 }
.surveyor .hair { stroke: #6b3f1d; stroke-width: 6 }
.surveyor .jacket { stroke: #e2521d; stroke-width: 19 }
.surveyor .arm { stroke: #b83c10; stroke-width: 7 }
.surveyor .helmet { fill: #f6c915 }
.surveyor .skin { fill: #d9a273 }
.surveyor .clinometer { fill: light-dark(#222, #ddd) }
