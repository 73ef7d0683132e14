.scheduler { gap: 6px; }
.scheduler > button { margin-top: auto; }
.suggestion { display: flex; align-items: center; gap: 8px; }
.suggestion p { display: grid; flex: 1; line-height: 1.3; }
