.definitions { position: absolute; width: 0; height: 0 }

.ground { fill: var(--ground) }
.clouds { fill: var(--cloud) }
.halos { fill: var(--vein); opacity: var(--halo, 0.26) }
.fine { fill: var(--vein); opacity: 0.6 }
.bold { fill: var(--vein); opacity: 0.9 }
.accents { fill: var(--accent) }

.stone-calacatta { --ground: #f7f4ee; --cloud: #e4ded3; --vein: #8d8579; --accent: #c29a4e }
.stone-marquina { --ground: #121315; --cloud: #2b2d31; --vein: #e9e7e1; --accent: #ffffff; --halo: 0.07 }
.stone-statuario { --ground: #f8f9fa; --cloud: #dfe2e6; --vein: #676d76; --accent: #3f444c }
.stone-verde { --ground: #0f2b23; --cloud: #2f5f4c; --vein: #a9cdb9; --accent: #eef6f0; --halo: 0.12 }
.stone-rosa { --ground: #f5e0d5; --cloud: #e5b7a5; --vein: #bd8774; --accent: #8b8d7c }
.stone-viola { --ground: #f4eee8; --cloud: #e2d3cc; --vein: #5d2d3f; --accent: #361a29; --halo: 0.2 }
.stone-bardiglio { --ground: #88909a; --cloud: #59616c; --vein: #d8dde2; --accent: #3d444d }
.stone-emperador { --ground: #3b271c; --cloud: #68472f; --vein: #d4b893; --accent: #f3e6d0; --halo: 0.1 }
.stone-siena { --ground: #ecd08e; --cloud: #d3a14a; --vein: #7d5634; --accent: #fbf1d6 }
