header { display: flex; justify-content: space-between; align-items: center }
p { margin: 0.6rem 0 }
textarea { width: 100%; resize: none; word-break: break-all }
