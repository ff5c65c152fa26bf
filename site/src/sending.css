textarea { width: 100%; max-height: 12em; margin-top: 10px; word-break: break-all }
