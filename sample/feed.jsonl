{"type":"usage","version":"128.0","period":"2027-01-05","hours":40000}
{"type":"usage","version":"129.0","period":"2027-01-05","hours":20000}
{"type":"crash","id":"r1","version":"128.0","period":"2027-01-05","install":"a1","uptime":900,"stack":["Tiles::Flush","Compositor::Paint","Vsync::Tick"]}
{"type":"crash","id":"r2","version":"128.0","period":"2027-01-05","install":"a2","uptime":900,"stack":["Tiles::Flush","Compositor::Paint","Vsync::Tick"]}
{"type":"crash","id":"r3","version":"128.0","period":"2027-01-05","install":"a3","uptime":900,"stack":["Tiles::Flush","Compositor::Paint","Vsync::Tick"]}
{"type":"crash","id":"r4","version":"128.0","period":"2027-01-05","install":"a4","uptime":900,"stack":["Tiles::Flush","Compositor::Paint","Vsync::Tick"]}
{"type":"crash","id":"r5","version":"128.0","period":"2027-01-05","install":"a5","uptime":900,"stack":["Tiles::Flush","Compositor::Paint","Vsync::Tick"]}
{"type":"crash","id":"r6","version":"128.0","period":"2027-01-05","install":"a6","uptime":900,"stack":["Tiles::Flush","Compositor::Paint","Vsync::Tick"]}
{"type":"crash","id":"r7","version":"128.0","period":"2027-01-05","install":"a7","uptime":900,"stack":["Tiles::Flush","Compositor::Paint","Vsync::Tick"]}
{"type":"crash","id":"r8","version":"128.0","period":"2027-01-05","install":"a8","uptime":900,"stack":["Tiles::Flush","Compositor::Paint","Vsync::Tick"]}
{"type":"crash","id":"r9","version":"128.0","period":"2027-01-05","install":"a9","uptime":900,"stack":["Tiles::Flush","Compositor::Paint","Vsync::Tick"]}
{"type":"crash","id":"r10","version":"128.0","period":"2027-01-05","install":"a10","uptime":900,"stack":["Tiles::Flush","Compositor::Paint","Vsync::Tick"]}
{"type":"crash","id":"r11","version":"128.0","period":"2027-01-05","install":"a11","uptime":900,"stack":["Tiles::Flush","Compositor::Paint","Vsync::Tick"]}
{"type":"crash","id":"r12","version":"128.0","period":"2027-01-05","install":"a12","uptime":900,"stack":["Tiles::Flush","Compositor::Paint","Vsync::Tick"]}
{"type":"crash","id":"r13","version":"128.0","period":"2027-01-05","install":"a13","uptime":900,"stack":["Tiles::Flush","Compositor::Paint","Vsync::Tick"]}
{"type":"crash","id":"r14","version":"128.0","period":"2027-01-05","install":"a14","uptime":900,"stack":["Tiles::Flush","Compositor::Paint","Vsync::Tick"]}
{"type":"crash","id":"r15","version":"128.0","period":"2027-01-05","install":"a15","uptime":900,"stack":["Tiles::Flush","Compositor::Paint","Vsync::Tick"]}
{"type":"crash","id":"r16","version":"128.0","period":"2027-01-05","install":"a16","uptime":900,"stack":["Tiles::Flush","Compositor::Paint","Vsync::Tick"]}
{"type":"crash","id":"r17","version":"129.0","period":"2027-01-05","install":"b1","uptime":900,"stack":["Tiles::Submit","Compositor::Paint","Vsync::Tick"]}
{"type":"crash","id":"r18","version":"129.0","period":"2027-01-05","install":"b2","uptime":900,"stack":["Tiles::Submit","Compositor::Paint","Vsync::Tick"]}
{"type":"crash","id":"r19","version":"129.0","period":"2027-01-05","install":"b3","uptime":900,"stack":["Tiles::Submit","Compositor::Paint","Vsync::Tick"]}
{"type":"crash","id":"r20","version":"129.0","period":"2027-01-05","install":"b4","uptime":900,"stack":["Tiles::Submit","Compositor::Paint","Vsync::Tick"]}
{"type":"crash","id":"r21","version":"129.0","period":"2027-01-05","install":"b5","uptime":900,"stack":["Tiles::Submit","Compositor::Paint","Vsync::Tick"]}
{"type":"crash","id":"r22","version":"129.0","period":"2027-01-05","install":"b6","uptime":900,"stack":["Tiles::Submit","Compositor::Paint","Vsync::Tick"]}
{"type":"crash","id":"r23","version":"129.0","period":"2027-01-05","install":"b7","uptime":900,"stack":["Tiles::Submit","Compositor::Paint","Vsync::Tick"]}
{"type":"crash","id":"r24","version":"129.0","period":"2027-01-05","install":"b8","uptime":900,"stack":["Tiles::Submit","Compositor::Paint","Vsync::Tick"]}
{"type":"crash","id":"r25","version":"129.0","period":"2027-01-05","install":"c1","uptime":900,"stack":["memcpy","Av1::CopyPlane","Av1::Decode"]}
{"type":"crash","id":"r26","version":"129.0","period":"2027-01-05","install":"c2","uptime":900,"stack":["memcpy","Av1::CopyPlane","Av1::Decode"]}
{"type":"crash","id":"r27","version":"129.0","period":"2027-01-05","install":"c3","uptime":900,"stack":["memcpy","Av1::CopyPlane","Av1::Decode"]}
{"type":"crash","id":"r28","version":"129.0","period":"2027-01-05","install":"c4","uptime":900,"stack":["memcpy","Av1::CopyPlane","Av1::Decode"]}
{"type":"crash","id":"r29","version":"129.0","period":"2027-01-05","install":"c5","uptime":900,"stack":["memcpy","Av1::CopyPlane","Av1::Decode"]}
{"type":"crash","id":"r30","version":"129.0","period":"2027-01-05","install":"c6","uptime":900,"stack":["memcpy","Av1::CopyPlane","Av1::Decode"]}
{"type":"crash","id":"r31","version":"129.0","period":"2027-01-05","install":"c7","uptime":900,"stack":["memcpy","Av1::CopyPlane","Av1::Decode"]}
{"type":"crash","id":"r32","version":"129.0","period":"2027-01-05","install":"c8","uptime":900,"stack":["memcpy","Av1::CopyPlane","Av1::Decode"]}
{"type":"crash","id":"r33","version":"129.0","period":"2027-01-05","install":"c9","uptime":900,"stack":["memcpy","Av1::CopyPlane","Av1::Decode"]}
{"type":"crash","id":"r34","version":"129.0","period":"2027-01-05","install":"c10","uptime":900,"stack":["memcpy","Av1::CopyPlane","Av1::Decode"]}
{"type":"crash","id":"r35","version":"129.0","period":"2027-01-05","install":"c11","uptime":900,"stack":["memcpy","Av1::CopyPlane","Av1::Decode"]}
{"type":"crash","id":"r36","version":"129.0","period":"2027-01-05","install":"c12","uptime":900,"stack":["memcpy","Av1::CopyPlane","Av1::Decode"]}
{"type":"crash","id":"r37","version":"129.0","period":"2027-01-05","install":"c13","uptime":900,"stack":["memcpy","Av1::CopyPlane","Av1::Decode"]}
{"type":"crash","id":"r38","version":"129.0","period":"2027-01-05","install":"c14","uptime":900,"stack":["memcpy","Av1::CopyPlane","Av1::Decode"]}
{"type":"crash","id":"r39","version":"129.0","period":"2027-01-05","install":"c15","uptime":900,"stack":["memcpy","Av1::CopyPlane","Av1::Decode"]}
{"type":"crash","id":"r40","version":"129.0","period":"2027-01-05","install":"c16","uptime":900,"stack":["memcpy","Av1::CopyPlane","Av1::Decode"]}
{"type":"crash","id":"r41","version":"129.0","period":"2027-01-05","install":"c17","uptime":900,"stack":["memcpy","Av1::CopyPlane","Av1::Decode"]}
{"type":"crash","id":"r42","version":"129.0","period":"2027-01-05","install":"c18","uptime":900,"stack":["memcpy","Av1::CopyPlane","Av1::Decode"]}
{"type":"crash","id":"r43","version":"129.0","period":"2027-01-05","install":"c19","uptime":900,"stack":["memcpy","Av1::CopyPlane","Av1::Decode"]}
{"type":"crash","id":"r44","version":"129.0","period":"2027-01-05","install":"c20","uptime":900,"stack":["memcpy","Av1::CopyPlane","Av1::Decode"]}
{"type":"crash","id":"r45","version":"129.0","period":"2027-01-05","install":"c21","uptime":900,"stack":["memcpy","Av1::CopyPlane","Av1::Decode"]}
{"type":"crash","id":"r46","version":"129.0","period":"2027-01-05","install":"d1","uptime":4,"stack":["abort","Store::Migrate","Store::Open","main"]}
{"type":"crash","id":"r47","version":"129.0","period":"2027-01-05","install":"d2","uptime":4,"stack":["abort","Store::Migrate","Store::Open","main"]}
{"type":"crash","id":"r48","version":"129.0","period":"2027-01-05","install":"d1","uptime":4,"stack":["abort","Store::Migrate","Store::Open","main"]}
{"type":"crash","id":"r49","version":"129.0","period":"2027-01-05","install":"d2","uptime":4,"stack":["abort","Store::Migrate","Store::Open","main"]}
{"type":"crash","id":"r50","version":"129.0","period":"2027-01-05","install":"d1","uptime":4,"stack":["abort","Store::Migrate","Store::Open","main"]}
{"type":"crash","id":"r51","version":"129.0","period":"2027-01-05","install":"d2","uptime":4,"stack":["abort","Store::Migrate","Store::Open","main"]}
{"type":"crash","id":"r52","version":"129.0","period":"2027-01-05","install":"d1","uptime":4,"stack":["abort","Store::Migrate","Store::Open","main"]}
{"type":"crash","id":"r53","version":"129.0","period":"2027-01-05","install":"d2","uptime":4,"stack":["abort","Store::Migrate","Store::Open","main"]}
{"type":"crash","id":"r54","version":"129.0","period":"2027-01-05","install":"d1","uptime":4,"stack":["abort","Store::Migrate","Store::Open","main"]}
{"type":"crash","id":"r55","version":"129.0","period":"2027-01-05","install":"d2","uptime":4,"stack":["abort","Store::Migrate","Store::Open","main"]}
{"type":"crash","id":"r56","version":"129.0","period":"2027-01-05","install":"d1","uptime":4,"stack":["abort","Store::Migrate","Store::Open","main"]}
{"type":"crash","id":"r57","version":"129.0","period":"2027-01-05","install":"d2","uptime":4,"stack":["abort","Store::Migrate","Store::Open","main"]}
{"type":"crash","id":"r58","version":"129.0","period":"2027-01-05","install":"d1","uptime":4,"stack":["abort","Store::Migrate","Store::Open","main"]}
{"type":"crash","id":"r59","version":"129.0","period":"2027-01-05","install":"d2","uptime":4,"stack":["abort","Store::Migrate","Store::Open","main"]}
{"type":"crash","id":"r60","version":"129.0","period":"2027-01-05","install":"d1","uptime":4,"stack":["abort","Store::Migrate","Store::Open","main"]}
{"type":"crash","id":"r61","version":"129.0","period":"2027-01-05","install":"d2","uptime":4,"stack":["abort","Store::Migrate","Store::Open","main"]}
{"type":"crash","id":"r62","version":"129.0","period":"2027-01-05","install":"d1","uptime":4,"stack":["abort","Store::Migrate","Store::Open","main"]}
{"type":"crash","id":"r63","version":"129.0","period":"2027-01-05","install":"d2","uptime":4,"stack":["abort","Store::Migrate","Store::Open","main"]}
{"type":"crash","id":"r64","version":"129.0","period":"2027-01-05","install":"d1","uptime":4,"stack":["abort","Store::Migrate","Store::Open","main"]}
{"type":"crash","id":"r65","version":"129.0","period":"2027-01-05","install":"d2","uptime":4,"stack":["abort","Store::Migrate","Store::Open","main"]}
{"type":"crash","id":"r66","version":"129.0","period":"2027-01-05","install":"d1","uptime":4,"stack":["abort","Store::Migrate","Store::Open","main"]}
{"type":"crash","id":"r67","version":"129.0","period":"2027-01-05","install":"d2","uptime":4,"stack":["abort","Store::Migrate","Store::Open","main"]}
{"type":"crash","id":"r68","version":"129.0","period":"2027-01-05","install":"d1","uptime":4,"stack":["abort","Store::Migrate","Store::Open","main"]}
{"type":"crash","id":"r69","version":"129.0","period":"2027-01-05","install":"d2","uptime":4,"stack":["abort","Store::Migrate","Store::Open","main"]}
