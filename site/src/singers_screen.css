.member { flex: 1; padding-inline-start: .3rem; line-height: 1.3 }
