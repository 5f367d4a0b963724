　　　夜の保守作業
　入社して12年目の秋、私《わたし》は初めて深夜の障害対応を任された。午前２時、監視画面の隅で小さな警告が点滅している。
「落ち着いて、まず記録を読もう。」
　先輩の五十嵐《いがらし》さんはそう言って、熱いコーヒーを差し出した。原因は、30行ほどの古い｜ＡＰＩ《エーピーアイ》の呼び出しだった。書いた人はもう会社にいない。それでも注釈には「ここは脆弱《ぜいじゃく》なので、いつか直すこと」と丁寧に残されていた。
　技術とは、顔も知らない誰かへの手紙なのかもしれない……。夜明けの東雲《しののめ》を眺めながら、私はその志《こころざし》を継ごうと決めた。
