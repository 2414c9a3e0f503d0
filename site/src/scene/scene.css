.scene {
  --zenith: #7cc4ee;
  --horizon: #e6f5f4;
  --sunshine: #fff3b8;
  --cloud: rgb(255 255 255 / 0.85);
  --grass: #93c76b;
  --leaves: #4f9458;
  --gravel: #ecdcb2;
  --stone: #d9c9b0;
  --far-stone: color-mix(in srgb, var(--stone) 72%, #6d7590);
  --doorway: #3a2b33;

  position: absolute;
  width: 100%;
  height: 100%;
  user-select: none;
}

/* Each day has its own weather and its own stone. */
.tuesday { --zenith: #8fd3dc; --horizon: #fdf3d5; --stone: #cfd0d2 }
.wednesday { --zenith: #a5b9ee; --horizon: #fde4e0; --stone: #e5bfa8; --grass: #9ccb78 }
.thursday { --zenith: #9db4c6; --horizon: #e8eeea; --sunshine: #f4f4ea; --stone: #c4c5bb; --grass: #82b872 }
.friday { --zenith: #5fb2f0; --horizon: #d9f1fb; --stone: #e6d3a0 }
.saturday { --zenith: #f0a98c; --horizon: #ffeab8; --stone: #dcc0ae; --grass: #a8bf62; --leaves: #6b8f45 }

.sunday {
  --zenith: #5a569e;
  --horizon: #fbc3a0;
  --sunshine: #fff6e0;
  --cloud: rgb(255 214 214 / 0.35);
  --grass: #76a672;
  --leaves: #3f7259;
  --gravel: #dcc9ac;
  --stone: #c6b8c4;
}
