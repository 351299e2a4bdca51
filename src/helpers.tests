import ./prefixes { Address, Prefix }

pub fn address(text: Str) -> Address { Address.parse(text) else panic("bad address") }

pub fn prefix(text: Str) -> Prefix { Prefix.parse(text) else panic("bad prefix") }
