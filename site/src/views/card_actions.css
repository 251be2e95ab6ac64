form { display: flex; flex-direction: row; gap: 0.4rem; margin-inline-end: auto; }
input { width: 10rem; }
