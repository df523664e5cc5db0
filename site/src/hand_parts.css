button { font-size: inherit }
