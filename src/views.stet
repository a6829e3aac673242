// What clients are shown of a packet.
import json { Json }
import ./metal { Balance }
import ./packet { Packet, StageName }
import ./stones { Lot }
import ./terms { Operation }

pub data PacketView is Json {
  id: Text,
  description: Text,
  stage: StageName,
  fineness: Int,
  gross_mg: Int,
  metal_mg: Int,
  stones: List<Lot>,
  to_do: List<Operation>,
  account: Balance,
}

pub fn packet_view(id: Str, packet: Packet) -> PacketView {
  PacketView {
    id,
    description: packet.description,
    stage: packet.stage.label(),
    fineness: packet.fineness,
    gross_mg: packet.gross_mg(),
    metal_mg: packet.metal_mg(),
    stones: packet.stones,
    to_do: packet.to_do,
    account: packet.account,
  }
}
