# genko

A terminal editor for Japanese manuscript paper (原稿用紙).
