// These are saved, so they must never change.
expect of_samples("123456789") == 0xe306_9283
expect of_sound(:samples([0x80; 160])) == of_samples(concat(List.filled(160, [u8(0x7c), 0x7d])))

expect of_samples([]) != unknown

// µ-law has two codes for 0, which a WAV can't tell apart.
expect of_sound(:samples([each(0x7f, 0xff); 160])) == of_sound(:silence)
