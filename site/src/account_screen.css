.settings { max-width: 28rem }
[role=status]:empty { display: none }
