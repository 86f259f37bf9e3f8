.scene { display: block; width: 100% }
.spring { --zenith: #a9dbe2; --horizon: #fbf5d9; --sun: #fffbe0; --cloud: #fffc; --foliage: #5f9e57 }
.summer { --zenith: #f6c583; --horizon: #fdf0cd; --sun: #fff6d2; --cloud: #fff4; --foliage: #8b9644 }
.monsoon { --zenith: #6f8799; --horizon: #d3e0d8; --sun: #fff2; --cloud: #566b7ccc; --foliage: #37795a }
