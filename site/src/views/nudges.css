.nudges { display: flex; flex-wrap: wrap; gap: 0.4rem; align-items: center; }
